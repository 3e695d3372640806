# The zone in oven.txt, with limits on its response to a load step.

[controller]
form = ideal
Xp = 1 to 999,9 step 0,1 %
span = 400                     # K
Tn = 1 to 9999 step 1 s
Tv = 0 to 999 step 1 s
filter = ratio 8

[requirements]
gain margin = 2
phase margin = 45
peak sensitivity = 1,6
noise gain = 30                # percent of heating power for each K
peak deviation = 3             # K
swing back = 5                 # percent of the peak deviation
recovery time = 15 min

[disturbance]
load step = 5                  # percent of heating power
tolerance = 0,5                # K

[condition Folie dünn]
gain = 2,4
lags = 3 min, 25 s
dead time = 20 s

[condition Papier]
gain = 1,8
lags = 5 min, 30 s
dead time = 25 s

[condition Karton schwer]
gain = 1,2
lags = 9 min, 45 s, 10 s
dead time = 40 s
load step = 8                  # in place of the common one
