# Notes

## Open questions
- **Which margins are "required"?** SPEC.md names none. The machine's file has to state a maximum
  sensitivity, or both a gain and a phase margin, and may state all three. There are no defaults.
- **What does "limits noise" measure?** Here it's the controller's high-frequency gain: how far the
  output jumps when the measurement jumps by one unit. It's not the peak of the closed loop's
  response to noise.
- **Should the text be German?** It's English, like SPEC.md, with the German symbols (Xp, Tn, Tv)
  and decimal commas.
- **Do any loops integrate or resonate,** as a dancer roll or a springy web may? SPEC.md has only a
  gain, lags and a dead time, so those can't be described.

## Rules that must always hold
1. Settings are recommended only if every condition that I listed is stable and meets my margins.
2. If the stability count is inconclusive, the settings fail.
3. I can key in every setting: it's a whole multiple of its entry step, and inside its range.
4. The settings that are printed are the very ones that were checked, after rounding, and they mean
   what they mean on my controller.
5. Recommended settings never amplify noise beyond my limit.
6. A number or a line in my file is never read as something that I didn't mean, or skipped.
7. No settings that pass have noticeably stronger integral action than the recommended ones.
