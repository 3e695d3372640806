# Reviews

## 2027-01-08, at df21889
Two bugs, both in `tune` with a limit on the response to a load step. No settings were recommended
or passed that should have failed.

### 1. `tune` misses settings that pass: it finds none, or recommends weaker ones

    [controller]
    form = series
    Xp = 0 to 9999 step 1 %
    Tn = 0 to 9999 step 1 s
    span = 100
    [requirements]
    peak sensitivity = 2
    noise gain = 0,5
    recovery time = 130 s
    [disturbance]
    load step = 5
    tolerance = 0,23
    [condition A]
    gain = 12
    lags = 30 s, 0,84 s
    dead time = 16 s

**Right answer:** Xp = 1218 % and Tn = 28 s, or settings about as strong. `check FILE 1218 28` passes,
with a recovery time of 127 s, and an independent simulation agrees. SPEC.md asks for the strongest
settings, and rule 7 in NOTES.md says that none that pass are noticeably stronger.

**What it did:** `tune FILE` says "No settings were found that pass", and exits with 1. It does so for
127, 128, 129 and 132 s too. With `recovery time = 135 s` it recommends Xp = 1370 % and Tn = 27 s with
no warning, though 1218 and 28 pass with 8 % more integral action.

It also finds none for each of the next two files. For this one, `check FILE 0,3 0,01 169` passes, as
does every Kd from 166 to 172:

    [controller]
    form = parallel
    Kp = 0 to 100 step 0,1
    Ki = 0 to 1000 step 0,01 /min
    Kd = 0 to 9999 step 1 s
    filter = ratio 8
    [requirements]
    peak sensitivity = 1,6
    noise gain = 70
    swing back = 2
    [disturbance]
    load step = 5
    tolerance = 0,61
    [condition A]
    gain = 11
    lags = 900 s, 1400 s, 43 s, 520 s
    dead time = 0 s

For this one, `check FILE 0,013 300` passes, with a recovery time of 3,54 s:

    [controller]
    form = series
    Kp = 0 to 100 step 0,001
    repeats = 0 to 300 step 1 /min
    [requirements]
    gain margin = 3
    phase margin = 60
    noise gain = 200
    swing back = 0
    recovery time = 3,7 s
    [disturbance]
    load step = 5
    tolerance = 0,56
    [condition A]
    gain = 14
    lags = none
    dead time = 0,65 s

It's rare: these are 3 of about 2,500 machines whose limit was set near the best that they can do.

### 2. `tune` takes minutes for four conditions

    [controller]
    form = parallel
    Xp = 0 to 9999,9 step 0,1 K
    Ki = 0 to 1000 step 0,001 /min
    Kd = 0 to 9999 step 0,01 s
    filter = 0,12 s
    [requirements]
    peak sensitivity = 1,814
    noise gain = 37710
    recovery time = 21 s
    [disturbance]
    load step = 5
    tolerance = 0,0043
    [condition A]
    gain = 0,73
    lags = 13 s, 0,54 s, 2,6 s
    dead time = 0,2 s

Add three more conditions like A, with the gains 0,721, 0,722 and 0,723.

**Right answer:** the report within seconds. It takes 0.7 s without the recovery time, and all of
test/large.sh, with its 2,000 conditions, takes 21 s.

**What it did:** it took 135 s, and 190 s with `recovery time = 21,24 s`, with no output meanwhile.
This is the lesser bug, since that noise limit is as good as none. With `noise gain = 1000` the same
settings come in 12 s. But one other machine took 62 s with one condition and a noise gain of 200.

### For the owner to decide
- **Should `1,200` be refused, as `1.200` is?** In a file with no decimal points, `dead time = 1,200 s`
  is read as 1.2 s, and the report doesn't show the time. The settings that were recommended for such
  a file are unstable with 1200 s. README.md does forbid thousands separators.
- **Should a cautious start be let off the load step's limits, or say what ruled it out?**
  examples/oven_load.txt has none at any share from 1 to 99 %, and the report gives no reason. So the
  technician is back to working it out by hand. NOTES.md has this as its open question.
- **Should a passing figure be shown above its limit?** Rounding to the safe side shows 21,3 s under
  `<= 21,24 s`, and 1,82 under `<= 1,814`, in a report that rightly passes.

### What else was tried, with no bug found
- About 800 machines in every form, against an independent simulation and dense frequency samples.
  For each, a cautious start at a random share was compared with exact fractions and `check`, and the
  rest of its report with the one without the option.
- About 4,900 machines fitted around known settings, and 700 tuned again with limits and with
  shorter, coarser dials. Nothing that passed was over 1 % stronger than what was recommended.
- About 300 machines with far apart times, half of them with numbers from a millionth to a billion.
  None panicked or hung.
- Odd spellings and places of `--cautious`, a file given twice over, UTF-16, a folder, a report piped
  back in, and a full or closed output.
- About 200 limiting conditions, against integral action grown by 0.3 % at a time. The overlooked
  failure that NOTES.md allows for didn't turn up.

## 2027-01-08, second review, at 2ef4fd3
No new bug. The code hasn't changed since the first review, so its two bugs stand.

### For the owner to decide
- **Should a tie in integral action go to the settings that reject a load best?** Here Ki is at the
  top of its range, so many values of Kp tie:

      [controller]
      form = parallel
      Kp = 0 to 100 step 0,1
      Ki = 0 to 1 step 0,01 /min
      [requirements]
      peak sensitivity = 2
      noise gain = 30
      [disturbance]
      load step = 5
      tolerance = 0,5
      [condition A]
      gain = 2
      lags = 10 min, 30 s
      dead time = 10 s

  `tune` recommends Kp = 1,6, which has a phase margin of 31°, swings back by 34 % and recovers in
  650 s. `check FILE 5 1` passes with the same Ki, and has 50°, 0 % and 282 s, at the price of more
  noise and less gain margin. No rule is broken, but the report doesn't say that there's a choice.
- **Should the report say how to get from a cautious start to the full settings?** In the parallel
  form three numbers change, and the loop runs on each mixture as they're keyed in. Take
  examples/oven.txt with `form = parallel`, `Kp = 0 to 100 step 0,1`, `Ki = 0 to 100 step 0,01 /min`,
  `Kd = 0 to 999 step 1 s`, `filter = ratio 8` and no span. From its start at 10 %, keying in the
  full Ki first (`check FILE 0,1 0,5 3`) leaves Karton schwer a phase margin of 5,3°. At 50 %, Kp
  first and Ki first each lose a margin, while the order Kd, Kp, Ki keeps them all.
- **Should a list of lags that ends in a comma be refused?** `lags = 9 min,` is read as one lag,
  though the comma suggests that the rest was lost. With the oven's controller and requirements, and
  one condition with `gain = 1,2` and `dead time = 40 s`, the settings recommended for it are unstable
  with `lags = 9 min, 3 min, 45 s`. The report doesn't show the lags.
- **Should the report warn about products between the listed ones?** Only README.md's last lines do.
  Take an ideal PI controller, margins of 2 and 45°, and a lag of 100 s. For a gain of 10 with a dead
  time of 2 s, and a gain of 1 with 20 s, `tune` recommends Kp = 3,02 and Tn = 65 s. The product
  halfway between, with 5,5 and 11 s, is unstable with those.

### What was tried, with no bug found
- `check` on about 900 settings, each value up to four times off the recommended one, against an
  independent frequency sweep and simulation. They included pure dead times with a derivative, up to
  20 lags, and 207 unstable loops, whose counts of poles agreed.
- About 100,000 stable loops with settings from anywhere on the dials, lags down to 1 ms and
  tolerances down to 0,00001. None took over 3 s, and no response was inconclusive where the peak
  sensitivity was below 10.
- About 100 machines with limits and 2 to 40 conditions, tuned again as cooling loops in another
  order, and on dials 100 times finer. Neither lost more than 1.5 % of the integral action. One took
  68 s on the fine dials with a noise gain of 27, against 1 s without its limits, so bug 2 above
  doesn't need a loose noise limit. An oven with 300 products and limits took at most 8 s.
- About 2,000 recommendations given back to `check`, which printed the same report. None had a
  noticeably stronger neighbor that passed, or a derivative that could just be turned off.
- About 370 machines with unusual margins, such as a phase margin of 10 or 100° or a peak sensitivity
  of 1,02. A tighter requirement, a shorter range or one more condition never gave noticeably
  stronger settings.
- 1,500 loops whose noise gain, peak deviation and tolerance were exactly at their limits. All passed.
- examples/oven_load.txt cut short at every byte, a link, a pipe, and lone CRs. Control characters and
  `#` in names, a commented-out title, and odd numbers in the file and after `check`.
- The overlooked failure that NOTES.md allows for can be built, with a recovery limit 0,01 s below the
  most that the loop reaches as Ki grows. The report then names a later failure, which did no harm.
