# Notes

## Open questions
None.

## Rules that must always hold
1. Settings are recommended only if every condition that I listed is stable and meets my margins.
2. If the stability count is inconclusive, the settings fail.
3. I can key in every setting: it's a whole multiple of its entry step, and inside its range.
4. The settings that are printed are the very ones that were checked, after rounding, and they mean
   what they mean on my controller.
5. Recommended settings never amplify noise beyond my limit.
6. A number or a line in my file is never read as something that I didn't mean, or skipped.
7. No settings that pass everything have noticeably stronger integral action than those
   recommended at the top of the report, even with a limit close to the best that the loop can do.
   Only a cautious start is deliberately weaker.
8. Settings are recommended, or pass, only if every condition meets every limit that I stated on its
   response to a load step, however late it swings back or leaves the tolerance again.
9. No action of a cautious start is stronger than the share that I asked for.
10. The rest of the report, and its exit code, are the same with `--cautious` as without it.
11. A figure that passes is never shown beyond its margin or limit in a table.

## Other rules
- The margins have no defaults, and the peak sensitivity is optional. The text is English.
  Integrating and resonant processes can't be described. There's no rule about Tv against Tn.
- Integral action is measured as the controller's integral gain, Kp/Tn or Ki. The search may ignore
  improvements of less than 0.01%. Of settings that are as strong to within that, it prefers ones
  with no derivative. There's no further rule for ties.
- The limiting condition is the one that fails first as the integral action alone grows, regardless
  of entry steps. In a tie, it's the first in the file. A failure can be overlooked if it's over
  again within 2% more integral action.
- A derivative of 0 turns off its filter too. The proportional and integral settings are never 0,
  even if their range starts there.
- Margins are shown rounded to the safe side. A gain margin or a sensitivity above 100 is "> 100".
- A curve that comes too near a margin's edge to tell fails that margin. The stability count is
  inconclusive if the curve comes that near to -1, or its gain never falls below 1.
- The limits on a load step's response count as margins do, on the unrounded figures. Failures list
  them after the margins: peak deviation, swing back, recovery time.
- The swing back is shown rounded up to a whole percent. The peak deviation and the recovery time are
  rounded up to three significant digits, and keep their trailing zeros. Times are in seconds.
- In both tables, and in failing reports too, a figure that passes but would be rounded past its
  margin or limit is shown as that, with the digits of the `(required)` row. So is a gain margin that
  keeps a required one above 100. The noise gain's line isn't a table, and is just rounded.
- A peak deviation that's less than 0.001% above the gain times the load step is taken as just that.
- A loop that isn't shown to be stable has `-` for those figures. A response that can't be followed
  until it has died away is `inconclusive`, and fails every stated limit.
- A limit, or a condition's `load step`, is refused without `[disturbance]`.
- When no settings are found, the report prints none. It evaluates the strongest that keep the
  margins and the noise limit, or the controller's weakest if none do.
- A cautious start is a recommendation, so rules 1 to 5 and 8 hold for it. If its rounded settings
  break one, none is recommended, and the report says why, without showing them.
- A cautious start's Kd may come to 0, if its range starts there.
- `--cautious` is refused if it's given twice.
- Numbers have at most six decimal places, and go up to a billion. They're never rounded to fit.
- A number such as 1.200 is refused, since it may mean 1200, and so is a file with both decimal
  commas and points. `check` accepts 1.200 only if the file has decimal points and the setting's
  step has three decimal places. `1,200` means 1,2, as in German.
- Lags need commas between them. `4 min 30 s` is refused, since it may mean one lag or two. So is a
  list that ends in a comma, since its rest may have been lost.
- The report has decimal commas if the file has any.
- Unknown or repeated keys and sections are refused. So are gains of 0 or of both signs, and a
  condition with neither a lag nor a dead time.
- `check` refuses a value that can't be keyed in, and doesn't round it.
- A file that isn't UTF-8 is read as Latin-1. A line ends with LF, CR LF, a lone CR or any other
  of Unicode's line breaks.
