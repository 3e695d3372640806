# Fine entry steps, and a recovery time that's near the best that the loop can do.
[controller]
form = parallel
Xp = 0 to 9999,9 step 0,1 K
Ki = 0 to 1000 step 0,001 /min
Kd = 0 to 9999 step 0,01 s
filter = 0,12 s
[requirements]
peak sensitivity = 1,814
noise gain = 37710
recovery time = 21 s
[disturbance]
load step = 5
tolerance = 0,0043
[condition A]
gain = 0,73
lags = 13 s, 0,54 s, 2,6 s
dead time = 0,2 s
[condition B]
gain = 0,721
lags = 13 s, 0,54 s, 2,6 s
dead time = 0,2 s
[condition C]
gain = 0,722
lags = 13 s, 0,54 s, 2,6 s
dead time = 0,2 s
[condition D]
gain = 0,723
lags = 13 s, 0,54 s, 2,6 s
dead time = 0,2 s
