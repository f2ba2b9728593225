# Notes

## Open questions about the spec
- **What "any output" covers.** It's taken literally. If a password is `admin`, that word is hidden
  in file names and in the report's own wording too, although a reader may guess it from the gap.
- **How a placeholder is declared.** By an option, and never by a comment in a checked file, since
  such a comment would be an exemption that reaches beyond its line.
- **Which line an exemption marks.** The one that it's written on. So a format without comments,
  such as JSON, can't have exemptions.
- **Whether history is checked.** It isn't. The spec speaks of files, so only those are read.

## Rules that must always hold
1. No suspected value appears in full in anything that the checker prints: not in a line shown for
   another finding, a file's name, an exemption's reason or an error.
2. A placeholder that I declared is never flagged.
3. An exemption covers only the line that it's on, and only if it gives a reason.
4. A value is reported once, with every place where it appears, so I can replace it everywhere.
5. I'm never told that all is well when a file couldn't be read.
6. Checking changes none of my files, and sends nothing anywhere.
