# Notes

## Open questions about the spec
None.

## Rules that must always hold
1. I'm told that a journey passes only when every page in it passes, shared components included.
2. A criterion that nobody tested never counts as a pass.
3. A component's defect counts once, however many pages show it.
4. Each fix in my repair order is the most useful one left that I haven't skipped. None would unblock more
   journeys, and those that it promises really would pass. From any point in the order, the next journey to
   lose its last known defect does so after the fewest repairs possible.
5. My progress between rounds is measured only on checks made in both, so testing less can't look like
   fixing more.
6. A closed round never changes.
7. Nobody outside my audit sees it, and a client can't change it.
8. Every defect of either round is in my progress exactly once. One of the earlier round is fixed, no longer
   applying, still failing, or failing only before. One of the later round is still failing, regressed, or
   failing only after.
9. Nobody but `admin` can get a new token for someone else's existing account, or make an admin.
10. A carried finding is always the last one that was really made on its check. It's never a failure, and
    it's never given to a check that has failed in this round.
11. Carrying never changes my progress, or a finding that was recorded in this round.
12. A defect stays on my retest list, round after round, until its check is made again or leaves the scope.
13. Each broken part is in my repair order's reply exactly once: in `skipped` if I named it, and otherwise
    in `fixes`.
14. Skipping changes no later reply, for me or for anyone else.
15. However many findings or edits wait for one audit's carry, they hold up no other audit.

## Other rules

### The scope
- A key or an account's name is 1 to 64 of a-z, 0-9, `-`, `_` and `.`, and doesn't begin with a dot. A
  title has up to 300 characters and can't be blank, and a note has up to 2,000. A `url` begins with
  `http://` or `https://`, and has up to 2,000 bytes.
- A page's `components` is required, even if it's empty. A journey may come back to a page.
- Deleting from the scope gets 409 if the item has findings that were recorded in this round, or is on a
  page or in a journey. Its carried findings go with it.
- There's no limit on audits or rounds, and none can be deleted. Each new round copies the scope, which
  is up to 71,000 rows.

### Findings
- Every page that shows a component inherits its findings, so a menu can't fail on one page and pass on
  another. If it really differs, enter two components.
- A later finding on a check replaces the earlier one and its note, whoever recorded that. There's no
  warning, and no history.
- A request that records findings is saved whole or not at all, and can't name a criterion twice.
- `untested` with a note gets 400, even if the note is only spaces. With none, or with `""`, it withdraws
  the finding.
- A finding that's withdrawn counts as never made. So an earlier defect on its check goes back on the retest
  list, and the check can be carried again, unless it has failed in this round (rule 10).
- Clients see an open round as it stands, with the auditors' notes. A round may be closed with checks
  untested.

### Verdicts
- A known failure outweighs an untested check, so a page, journey or criterion with both has `failed`.
- "Doesn't apply" is a check that was made, so a page or a journey to which nothing applies passes. A
  criterion is `not_applicable` only if it applies to no part.
- A component that no page shows still counts in its criteria, the ranking and the repair order.

### Repairs
- A repair unblocks a journey only if it would then pass. One that would lose its last known defect, but
  has untested checks, is listed apart, as `leaves_untested`.
- Repairs that unblock equally many journeys are ordered by the journeys that they leave with no known
  defect, then by nearness, the journeys that they block, the pages affected and the criteria failed.
  After that, components come before pages, each in the order of entry. The ranking leaves out nearness.
- For nearness, each journey that a part blocks counts its broken parts that aren't yet repaired, each
  once, and afresh at each step. Untested checks add nothing. The part with the smallest such count goes
  first, and one that blocks no journey comes after all that block one. The count is taken first over the
  journeys that no skipped part blocks, and then, to break a tie, over all of them.
- The repair order looks one fix ahead, so another order may unblock more with as many fixes.
- An entry of `skip` that couldn't hold a key, such as `page:Home`, gets a plain 400, and not `unknown_key`.

### Progress
- Progress runs from an earlier round to a later one. They needn't be adjacent, or closed.
- A check that doesn't apply is compared like any other. One that goes from `not_applicable` to `failed` has
  regressed, but a failure that stops applying isn't counted as fixed.

### Carrying and retesting
- A page that's given another `url` or set of `components` keeps the findings that were recorded in this
  round, and loses those carried on its own content. Changing it back doesn't restore them, but a new
  carry does. A `url` is compared as it's spelled, and leaving it out of a PUT removes it.
- A pass that one round didn't carry, or withdrew, can't be carried into the next, and has to be tested again.
- A carry to an open round 1 gets 409 `first_round`.
- A defect whose check leaves the scope is on the retest list again if that check comes back.
- Following the retest list's `next` gives, exactly once, every defect that stays on the list all the while,
  whatever is recorded, deleted or entered between pages.

### Repeated writes
- An `Idempotency-Key` is remembered for a day. A carry's is compared only with those of the caller's other
  carries.
- A write that wasn't saved before the close gets `round_closed`, even if its key was used for another request.

### Accounts and members
- Someone who isn't a member of an audit gets 404 for it, even an admin.
- A lead may add any account to their audit, but a client's account only as a client.
- Anyone but `admin` gets 403 for adding an admin or replacing another's token, whether or not that
  account exists. `admin` gets 409 for its own token, which is `ADMIN_TOKEN`.
- No route lists or removes accounts, and ending an admin's token doesn't end the accounts that they made.
- A token that's been ended gets 401, even for a request that was already on its way. Only one that the
  database had begun on can finish.
