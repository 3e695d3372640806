# Reviews

## 2027-01-08, at df21889
Two bugs, both in `tune` with a limit on the response to a load step. No settings were recommended
or passed that should have failed.

### 1. `tune` misses settings that pass: it finds none, or recommends weaker ones

    [controller]
    form = series
    Xp = 0 to 9999 step 1 %
    Tn = 0 to 9999 step 1 s
    span = 100
    [requirements]
    peak sensitivity = 2
    noise gain = 0,5
    recovery time = 130 s
    [disturbance]
    load step = 5
    tolerance = 0,23
    [condition A]
    gain = 12
    lags = 30 s, 0,84 s
    dead time = 16 s

**Right answer:** Xp = 1218 % and Tn = 28 s, or settings about as strong. `check FILE 1218 28` passes,
with a recovery time of 127 s, and an independent simulation agrees. SPEC.md asks for the strongest
settings, and rule 7 in NOTES.md says that none that pass are noticeably stronger.

**What it did:** `tune FILE` says "No settings were found that pass", and exits with 1. It does so for
127, 128, 129 and 132 s too. With `recovery time = 135 s` it recommends Xp = 1370 % and Tn = 27 s with
no warning, though 1218 and 28 pass with 8 % more integral action.

It also finds none for each of the next two files. For this one, `check FILE 0,3 0,01 169` passes, as
does every Kd from 166 to 172:

    [controller]
    form = parallel
    Kp = 0 to 100 step 0,1
    Ki = 0 to 1000 step 0,01 /min
    Kd = 0 to 9999 step 1 s
    filter = ratio 8
    [requirements]
    peak sensitivity = 1,6
    noise gain = 70
    swing back = 2
    [disturbance]
    load step = 5
    tolerance = 0,61
    [condition A]
    gain = 11
    lags = 900 s, 1400 s, 43 s, 520 s
    dead time = 0 s

For this one, `check FILE 0,013 300` passes, with a recovery time of 3,54 s:

    [controller]
    form = series
    Kp = 0 to 100 step 0,001
    repeats = 0 to 300 step 1 /min
    [requirements]
    gain margin = 3
    phase margin = 60
    noise gain = 200
    swing back = 0
    recovery time = 3,7 s
    [disturbance]
    load step = 5
    tolerance = 0,56
    [condition A]
    gain = 14
    lags = none
    dead time = 0,65 s

It's rare: these are 3 of about 2,500 machines whose limit was set near the best that they can do.

### 2. `tune` takes minutes for four conditions

    [controller]
    form = parallel
    Xp = 0 to 9999,9 step 0,1 K
    Ki = 0 to 1000 step 0,001 /min
    Kd = 0 to 9999 step 0,01 s
    filter = 0,12 s
    [requirements]
    peak sensitivity = 1,814
    noise gain = 37710
    recovery time = 21 s
    [disturbance]
    load step = 5
    tolerance = 0,0043
    [condition A]
    gain = 0,73
    lags = 13 s, 0,54 s, 2,6 s
    dead time = 0,2 s

Add three more conditions like A, with the gains 0,721, 0,722 and 0,723.

**Right answer:** the report within seconds. It takes 0.7 s without the recovery time, and all of
test/large.sh, with its 2,000 conditions, takes 21 s.

**What it did:** it took 135 s, and 190 s with `recovery time = 21,24 s`, with no output meanwhile.
This is the lesser bug, since that noise limit is as good as none. With `noise gain = 1000` the same
settings come in 12 s. But one other machine took 62 s with one condition and a noise gain of 200.

### For the owner to decide
- **Should `1,200` be refused, as `1.200` is?** In a file with no decimal points, `dead time = 1,200 s`
  is read as 1.2 s, and the report doesn't show the time. The settings that were recommended for such
  a file are unstable with 1200 s. README.md does forbid thousands separators.
- **Should a cautious start be let off the load step's limits, or say what ruled it out?**
  examples/oven_load.txt has none at any share from 1 to 99 %, and the report gives no reason. So the
  technician is back to working it out by hand. NOTES.md has this as its open question.
- **Should a passing figure be shown above its limit?** Rounding to the safe side shows 21,3 s under
  `<= 21,24 s`, and 1,82 under `<= 1,814`, in a report that rightly passes.

### What else was tried, with no bug found
- About 800 machines in every form, against an independent simulation and dense frequency samples.
  For each, a cautious start at a random share was compared with exact fractions and `check`, and the
  rest of its report with the one without the option.
- About 4,900 machines fitted around known settings, and 700 tuned again with limits and with
  shorter, coarser dials. Nothing that passed was over 1 % stronger than what was recommended.
- About 300 machines with far apart times, half of them with numbers from a millionth to a billion.
  None panicked or hung.
- Odd spellings and places of `--cautious`, a file given twice over, UTF-16, a folder, a report piped
  back in, and a full or closed output.
- About 200 limiting conditions, against integral action grown by 0.3 % at a time. The overlooked
  failure that NOTES.md allows for didn't turn up.
