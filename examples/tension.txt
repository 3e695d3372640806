# Web tension at a winder. Gains are in N for each percent of speed trim.

[controller]
form = parallel
Kp = 0.001 to 10 step 0.001
Ki = 0.001 to 10 step 0.001 /s

[requirements]
gain margin = 2.5
phase margin = 55
peak sensitivity = 1.5
noise gain = 0.5

[condition PE film]
gain = 4.5
lags = 1.6 s, 80 ms
dead time = 60 ms

[condition aluminium foil]
gain = 18
lags = 0.9 s, 80 ms
dead time = 40 ms
