# Notes

## Open questions about the spec
- **Where is a component's defect recorded?** Once, on the component. A page's own findings cover
  only what isn't a shared component, and every page that shows a component inherits its findings.
  So a menu can't fail on one page and pass on another. If it really differs, enter two components.
- **Does a repair "unblock" a journey that still has untested checks?** No. It's unblocked only if
  it would then pass. One that would lose its last known defect is listed apart, as
  `leaves_untested`.
- **Are a page's own defects in the repair order?** Yes, or the order would end with journeys still
  blocked. One fix is all the defects of one component, or of one page's own content. The ranking
  has components alone.
- **Is "doesn't apply" a check that was made?** Yes. It doesn't stop a page from passing, and it's
  compared between rounds. But a failure that stops applying isn't counted as fixed.

## Rules that must always hold
1. I'm told that a journey passes only when every page in it passes, shared components included.
2. A criterion that nobody tested never counts as a pass.
3. A component's defect counts once, however many pages show it.
4. Each fix in my repair order is the most useful one left, and the journeys that it promises to
   unblock really would pass.
5. My progress between rounds comes only from checks made in both, so testing less can't look like
   fixing more.
6. A closed round never changes.
7. Nobody outside my audit sees it, and a client can't change it.
