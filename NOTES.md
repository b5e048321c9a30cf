# Notes

## Open questions about the spec
- **Where is a component's defect recorded?** Once, on the component. A page's own findings cover
  only what isn't a shared component, and every page that shows a component inherits its findings.
  So a menu can't fail on one page and pass on another. If it really differs, enter two components.
- **Does a repair "unblock" a journey that still has untested checks?** No. It's unblocked only if
  it would then pass. One that would lose its last known defect is listed apart, as
  `leaves_untested`.
- **Are a page's own defects in the repair order?** Yes, or the order would end with journeys still
  blocked. One fix is all the defects of one component, or of one page's own content. The ranking
  has components alone.
- **Is "doesn't apply" a check that was made?** Yes. It doesn't stop a page from passing, and it's
  compared between rounds. But a failure that stops applying isn't counted as fixed.
- **Should a journey pass if nothing on it applies?** It does. It could be `not_applicable`.
- **What comes first when no single repair unblocks anything?** The ties under "Other rules" decide, and
  they ignore how near a journey is to passing. If reading the news needs 20 repairs and paying needs 2,
  paying can come last. Preferring the nearest journey would unblock it after 2.
- **Is a defect fixed if it moved?** If a page failed, and the next round enters its broken form as a
  component, progress shows the page `fixed`, and counts the form only in `only_after`. A page that's
  given another `url` also keeps its findings, and is compared as the same page. Progress could list new
  failures, and leave out pages whose `url` or components changed.
- **May an admin get into any audit?** Yes, by issuing a token for one of its members, which ends theirs.
  An admin can also add admins, and no route lists or removes accounts, so ending an admin's token
  doesn't end the accounts that they made. Only `admin` could be allowed to do those things.
- **Should a replaced finding be kept?** It isn't, so one auditor's pass erases another's failure and
  its note, with no warning. There could be a history, or a 409 if the finding changed since it was read.
- **Can an untested check have a note?** No. One that's sent with `untested` is accepted and dropped. It
  could be kept, to say why the check wasn't made, or refused.
- **How much may a consultant store?** There's no limit on audits or rounds, and none can be deleted.
  Each new round copies the scope, which is up to 71,000 rows.

## Rules that must always hold
1. I'm told that a journey passes only when every page in it passes, shared components included.
2. A criterion that nobody tested never counts as a pass.
3. A component's defect counts once, however many pages show it.
4. Each fix in my repair order is the most useful one left, and the journeys that it promises to
   unblock really would pass.
5. My progress between rounds comes only from checks made in both, so testing less can't look like
   fixing more.
6. A closed round never changes.
7. Nobody outside my audit sees it, and a client can't change it.

## Other rules
- A known failure outweighs an untested check, so a page, journey or criterion with both has `failed`.
- A criterion is `not_applicable` only if it applies to no part. A page to which nothing applies passes.
- A component that no page shows still counts in its criteria, the ranking and the repair order.
- Repairs that unblock equally many journeys are ordered by the journeys that they leave with no known
  defect, then the journeys that they block, the pages affected and the criteria failed. After that,
  components come before pages, each in the order of entry.
- The repair order is greedy, as the spec asks. Another order may unblock more with as many fixes.
- Rounds are matched by key, so keep an item's key to compare it, and never reuse one for something else.
- A check that goes from `not_applicable` to `failed` has regressed.
- Progress runs from an earlier round to a later one. They needn't be adjacent, or closed.
- Clients see an open round as it stands, with the auditors' notes. A round may be closed with checks
  untested.
- A later finding on a check replaces the earlier one and its note, whoever recorded that.
- A request that records findings is saved whole or not at all, and can't name a criterion twice.
- Deleting from the scope gets 409 if the item has findings, or is on a page or in a journey.
- A page's `components` is required, even if it's empty. A journey may come back to a page.
- A key or an account's name is 1 to 64 of a-z, 0-9, `-`, `_` and `.`, and doesn't begin with a dot. A
  title has up to 300 characters, and a note up to 2,000. A `url` begins with `http://` or `https://`,
  and has up to 2,000 bytes.
- Someone who isn't a member of an audit gets 404 for it, even an admin. But an admin can issue a token
  for any account except `admin`, whose token is `ADMIN_TOKEN`.
- A token that's been ended gets 401, even for a request that was already on its way. Only one that the
  database had begun on can finish.
- A lead may add any account to their audit, but a client's account only as a client.
