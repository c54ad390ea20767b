# Notes

## Open questions about the spec
- **Which gives way, the maximum wait or the rule against overlapping rebuilds?** The maximum wait
  does. A job that overlaps a running one stays unavailable until that one ends, however late.
  Merging gives way to both: a job is never merged into one that a rebuild would hold back for longer.
- **Where do costs come from?** The service can't see the site, so an administrator sets them. It
  never promotes to a section whose cost it wasn't told, since a guess could rebuild a whole site.
- **What becomes of a job that keeps failing?** It's tried for ever, and its requests stay
  unsatisfied. Nothing cancels a request.

## Rules that must always hold
1. My request is satisfied only by a rebuild of my path, or of a section above it, that started after
   my request arrived and then succeeded.
2. A path and its ancestor are never being rebuilt at the same time, and nor is one path twice.
3. Constant edits can't keep my job unavailable beyond the maximum wait.
4. An accepted request is never lost, whether jobs merge, a worker fails or the server crashes.
5. Siblings are promoted to their section only when that costs less than rebuilding each of them.
6. Only I can see my request, only workers can claim and report jobs, and only administrators can
   see the savings or set costs.
