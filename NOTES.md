# Notes

## Rules that must always hold
1. A link that leaves the folder, even by way of a linked directory and a step up to the parent,
   passes only if its destination is at or below a place that was given, as it's written. It can't
   climb out of that place by `..`, in its own target or that of another link that tracing follows.
2. A link that loops or dangles before it leaves never passes, whatever places are given. A link
   that resolves within the limits always does.
3. A path that resolves is never called a loop, even if it goes through the same link twice.
4. Every link that leaves is named in the report, allowed or not, and whatever couldn't be finished
   (too long, too deep, unreadable, or a target that filled the buffer) is named as unresolved. That
   holds whatever options are given, and being counted isn't enough.
5. The run exits with 0 only if every link is sound or allowed, and nothing is unresolved.
6. Apart from each FILE of `--allow-from`, nothing outside the folder is looked at, even in an
   allowed place. Nothing is changed.
7. Every entry is looked at, hidden or not. A listing that ends in an error isn't believed, even in
   part.
8. A finding shows each link that was followed, in order.
9. A report is about the one folder that FOLDER led to when the run began, however it was named and
   whatever happens to that name or to the sandbox's process. A run that can't be sure of that
   fails. It refuses if that folder is gone by the time that it's been looked through, or if a FILE
   whose path is written as FOLDER followed by more names may not come from it.
10. Whatever valid N `--max-findings` is given, the exit code and the last line are the same as
    without it. The findings shown and the number not shown add up to those that the line counts.

## Other rules
- Findings go to standard output, a folder at a time, with names in byte order. Allowed links are in
  that order too. Unused places are in the byte order of their whole paths, before any quoting.
- The N of `--max-findings` is in decimal with no commas, and may have a sign or leading zeros.
- The 40 hops count every link that's followed, repeats included. So a loop or a way out that's
  further off than that is unresolved.
- Only a link's first problem is reported: `gone/../..` dangles. A link that leads to a bad link
  gets the same verdict, unless it runs out of hops.
- Only the first bad place or unreadable FILE is reported. A FILE's lines are counted from 1,
  skipped ones included, and spaces and a byte-order mark are part of a line.
- A folder that can't be listed or entered, or is past a limit, is itself reported as unresolved,
  since it could hide a link. So is a link that reaches it.
- Names are compared byte for byte, even on a disk that ignores case.
- A path is quoted if it's empty or has a space, a quote, a backslash, a control character or a byte
  that isn't UTF-8. The last two are written as `\xNN`, as are Unicode's line separators and marks
  of direction.
- FOLDER may itself be a link. The boundary is the folder that it leads to.
