# Notes

## Rules that must always hold
1. Any amount that the command writes out reads back as exactly the same number.
2. Two amounts with no word such as "about" pass only if they're exactly the same.
3. "Over" never passes for a smaller value, whatever the style sheet says.
4. A rounded amount passes only within the margin that the style sheet gives it.
5. A figure with ambiguous separators is always flagged, even if the words fit one of its readings.
6. Every disagreement comes with its position, and with wording that settles it either way.
