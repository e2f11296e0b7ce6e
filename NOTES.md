# Notes

## Open questions about the spec
- **Is an absolute target ever sound?** The spec leaves that to the builder. Here it never is, even
  if it points into the folder today, because it stops doing so once the folder is shipped.
- **Is a link sound if it leaves and comes back,** as `../release/app` does inside `release`? No.
  The spec says that tracing stops at the boundary, so it's reported as outside.
- **Should a change in the folder during the run fail it?** Today it isn't looked for. A link that's
  added after its folder was listed is missed, and if a link takes a folder's place, targets are
  read through it, even outside. A second survey could catch most changes, in twice the time.
- **Should some of the 40 hops be kept in reserve?** Linux also counts the links on the way to the
  folder. So a link of exactly 40 hops passes here, but can't be opened as `current/link`.
- **Are the sandbox's refusals acceptable?** README.md lists them. A release in /dev/shm can't be
  checked at all, and root can't check one in another user's private home. Such a run never passes.
  They come with the toolchain's sandbox, and the spec asks for a sandbox.

## Rules that must always hold
1. A link that leaves the folder never passes, even if it gets out by way of a linked directory and
   a step up to the parent.
2. A link that loops or dangles never passes, and a link that resolves within the limits always
   does.
3. A path that resolves is never called a loop, even if it goes through the same link twice.
4. Whatever couldn't be finished (too long, too deep, unreadable, or a target that filled the
   buffer) is reported as unresolved.
5. The run exits with 0 only if nothing is bad or unresolved.
6. Nothing outside the folder is looked at, and nothing is changed.
7. Every entry is looked at, hidden or not. A listing that ends in an error isn't believed, even in
   part.
8. A finding shows each link that was followed, in order.
9. A report is about the one folder that FOLDER led to when the run began, however it was named and
   whatever becomes of that name.

## Other rules
- Findings go to standard output, a folder at a time, with names in byte order.
- The 40 hops count every link that's followed, repeats included. So a loop or a way out that's
  further off than that is unresolved.
- Only a link's first problem is reported: `gone/../..` dangles. A link that leads to a bad link
  gets the same verdict, unless it runs out of hops.
- A folder that can't be listed or entered, or is past a limit, is itself reported as unresolved,
  since it could hide a link. So is a link that reaches it.
- Names are compared byte for byte, even on a disk that ignores case.
- A path is quoted if it's empty or has a space, a quote, a backslash, a control character or a byte
  that isn't UTF-8. The last two are written as `\xNN`, as are Unicode's line separators and marks
  of direction.
- FOLDER may itself be a link. The boundary is the folder that it leads to.
