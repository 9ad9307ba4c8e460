# Notes

## Open questions
- **What is a location?** It's taken to be a file, or a folder with a number in its name.
  `--by folder` ranks whole folders instead.
- **Do doubtful numbers count in the ranking?** They do: a missed passport number costs more than a
  wasted look. Likely numbers break ties, and the report gives both counts.
- **Should approved folders be read, to find the export that stray files came from?** They aren't,
  so that the budget goes to the places where numbers shouldn't be. Stray files are only compared
  with each other.

## Rules that must always hold
1. No number that the survey matched appears in what it prints, even as part of a file's name.
2. A number counts once in a location, however often and however it's written there.
3. A file that was skipped or partly read is never called clean, and nor is a survey that has one.
4. The survey never reads more than its budget allows.
5. Every location with a stray number is on the cleanup list, and those with the most come first.
6. Nobody is told to clean a number out of a folder that's approved for it, and no other folder
   passes for an approved one.
7. The survey changes no file, and sends nothing anywhere.
