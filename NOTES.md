# Notes

## Open questions about the spec
- **Is an absolute target ever sound?** The spec leaves that to the builder. Here it never is, even
  if it points into the folder today, because it stops doing so once the folder is shipped.
- **Is a link sound if it leaves and comes back,** as `../release/app` does inside `release`? No.
  The spec says that tracing stops at the boundary, so it's reported as outside.

## Rules that must always hold
1. A link that leaves the folder never passes, even if it gets out by way of a linked directory and
   a step up to the parent.
2. A link that loops or dangles never passes, and a link that resolves within the limits always does.
3. A path that resolves is never called a loop, even if it goes through the same link twice.
4. Whatever couldn't be finished (too long, too deep, unreadable, or a target that filled the
   buffer) is reported as unresolved.
5. The run exits with 0 only if nothing is bad or unresolved.
6. Nothing outside the folder is looked at, and nothing is changed.
