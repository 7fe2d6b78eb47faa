# Notes

## Open questions about the spec
- **Must anything survive a restart?** The spec calls the volume simulated, so both ends live in
  memory. An "interrupted replay" is taken to mean a link that loses, repeats, delays or damages
  packets, for any length of time.
- **Should the shore's own changes travel back over the link?** The spec asks only for the replay
  and its conflicts. So a ship catches up by copying the shore's volume directly, once its log is
  empty.

## Rules that must always hold
1. If nobody changed anything ashore, the shore ends up with exactly the tree that replaying every
   one of my operations would have given.
2. Nobody's work is lost. A replay never overwrites or removes what was changed ashore, and a change
   of mine that's held back comes back to me with both versions.
3. A conflict holds back only the operations that depend on it.
4. However often the link breaks, no operation is applied twice, and none is skipped.
5. I don't pay to send what no longer matters: overwritten bytes, or files that I made and removed.
6. Whatever arrives over the link, the shore's volume stays a tree, and neither end crashes.
