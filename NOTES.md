# Notes

## Rules that always hold

### Who may see and do what
- A **visitor** sees how the app works, and can join as a seller without anyone's approval. They see no routes, loads or people.
- A **seller** sees the routes and their own loads, updates and shipments. Of another seller's load they see its goods, size, dates and seller's name, and only while it could be a partner of one of theirs, or once they share a shipment, when they also see its measured size. Their updates keep the names that earlier partners had while they were partners. Before posting, they see how many partners a load would have, and the best saving. They never see another seller's email address or pickup details.
- Only its seller can post or edit a load, accept a partner for it, or approve or refuse its new share.
- An **agent** enters routes, rates and volume conversions, sees every waiting load and every shipment, sees sellers' email addresses on the desk and on statements, confirms or turns down what two sellers have accepted, and can take a load down. Only an agent measures a shipment's loads, puts it off or finalizes it. Agents don't post loads. There's one freight agency, so all agents share the same routes and the same desk.
- An **admin** is an agent who also gives out roles.
- Once an admin is disabled or demoted, every unused invitation to be an agent or an admin is withdrawn for good, whoever sent it and whenever. An admin who hasn't used their own invitation doesn't count. Invitations to be a seller stay, and if a remaining admin raises one, that counts as their own, new invitation.

### Money
- A load, or two billed as one, is charged for its actual weight or its volume weight, whichever is greater. There's no minimum charge, and weights aren't rounded. The charge is in US dollars, rounded up to a cent.
- Neither seller ever pays more than they would alone, the two shares add up exactly to the combined charge, and the saving is divided equally, to the cent. On a weighed shipment, all of that goes by the measured sizes, at the shipment's own rate and conversion.
- No seller's final share is above their confirmed share, unless they approved that very bill.
- Nobody owes anything for a shipment that's called off.
- Partners are ranked by the money saved, with the most first. Nothing that a ranking says of a saving is false.

### Acceptances
- Nobody is held to figures or goods that they didn't accept, or to a longer time in transit.
- Either of a pair's sellers can cancel its acceptances until an agent confirms it, and so can an agent once both have accepted. Otherwise they're canceled for just these causes, whoever made them, and undoing the cause restores none:
  - Either load's size changes, its goods change in any way, it moves to another route, it drops an accepted day that's today or later, or it's withdrawn.
  - The route's rate or conversion changes, it closes, or its time in transit gets longer, even if that only undoes an earlier cut.
  - The last accepted day has passed.
  - Either load has found another partner.
- An acceptance or a confirmation is refused if the pair's route, time in transit, figures, goods or sellers' names have changed since they were shown. A confirmation is also refused if either load's pickup details have.

### Shipments
- A shipment needs both sellers' acceptance, and then an agent's confirmation.
- A load can join only one shipment, and is marked as shipped only if it's in one.
- A shipment leaves on a day that both sellers accepted, and that hasn't passed, whether it's being confirmed or put off. A day ends at midnight UTC.
- A shipment's names, goods, accepted days, first confirmed day, time in transit, pickup details, posted sizes and confirmed bill never change, and nor do its loads. The exception is one that was confirmed before names were kept, which shows current names.
- Putting off moves the leaving day and the expected day later by 1 to 14 whole days, and nothing else moves them. It can be done more than once, and needs a reason but no seller's approval. It changes no bill, measurement, approval or stage.
- A final or called-off shipment never changes. One that was saved before loads were weighed is final as it stands.

### Weighing
- A shipment is “To weigh” until both loads are measured, then “Awaiting approval” while a seller who's asked hasn't approved, and then “Ready to finalize”. It only becomes “Final” from there. Time passing changes no stage.
- A seller is asked exactly when their new share is above their confirmed share. They can approve or refuse, even after the leaving day, and refusing calls the shipment off.
- An approval can't be taken back. Any change to a measurement cancels both, and changing it back restores none.
- Approving, refusing and finalizing are turned away if the measurements differ from those that were shown, and putting off is if the leaving day does. Whoever is turned away is told why, nothing changes and no news is sent.
- An agent can call off a shipment that isn't final, with a reason. It keeps its number, its statement and its loads.

### Mail about offers
- News of a mere offer, which only one seller has accepted, isn't mailed within an hour of other mail about that load. Once the hour is up, even across a restart, one mail tells of the newest unmailed offer that's still waiting, and starts a new hour. If none is waiting, nothing is sent, so news that an offer has ended is never mailed late.

## Other rules that a user would notice

### Loads and partners
- Partners are a heavy load and a bulky one, from different sellers, on the same open route, with a shipping day in common and at least a cent to save.
- If the saving has an odd cent, the seller of the bulky load gets it, which on a new bill is the load that was confirmed as bulky. Of two partners that save the same, the one that was posted first ranks higher.
- A seller may accept several partners for one load. The first to accept too gets it, and both loads are then held for the agent.
- Nobody is told of an edit that cancels nothing, and a pair goes on showing the days that were accepted.
- Sellers are given one cause when an edit cancels a plan. For a load that's the first to have changed of its goods, size, route and days, under the name that they knew. For a route that closes, it's the closing.
- A load's last day has to be within a year.
- A ranking opens with the best 20 partners, and any other for which someone has accepted. The seller can ask for 20 more, again and again, until all are listed. Wherever partners are left out above one that's listed, it says how many, and nothing of their savings. Only those below all that are listed are said to save no more.
- A seller can have 1,000 loads that are neither shipped nor withdrawn, counting those whose days have passed, and 2,000 offers waiting for an answer. They can always take up someone else's offer. Both limits are for each account.
- A route's places and mode can't be changed while any load is on it, even one that's shipped or withdrawn. With none, they can be, and a seller who had already chosen it in a form gets the new ones.
- A take-down is refused if anything in the load's row has changed since it was shown.

### Shipments
- A measurement has the limits for posting. It can be corrected until the shipment is final or called off, but not removed. Saving the same figures does nothing, and nor does approving twice. An agent whose screen didn't have that load's latest measurement is asked to look again first.
- Posted and measured sizes, and the buttons for measuring, are shown whole in any window from 390 pixels wide.
- The new bill stands even if it saves nothing, or a load is no longer heavy or bulky.
- Amounts and totals in lists and on a seller's loads use the final bill, or the confirmed one until then. A called-off shipment adds nothing to them, or to the count of shipments.
- A called-off statement names the agent as they were called then, or the seller who refused by their name on the shipment. A refusal needs no reason. It says “Was to leave”, and has no expected day.
- Once a shipment is put off, lists and the desk go by its new day. Its statement also gives the day that was first confirmed and the latest reason, even after it's final or called off.
- A shipment that can't leave by the last day that both sellers accepted has to be called off. One that's more than 14 days late can't be put off, though it can still be finalized or called off.
- “Post again” opens the form for a new load, filled in from a called-off one, with its measured size if it has one. The usual checks apply, and it can be used more than once.
- The desk lists the shipments that are neither final nor called off, by leaving day and then by number, and marks those whose day has passed.

### News
- A seller's newest 100 updates are kept. Each appears at once, and only once, and is mailed too unless the hour between mails about offers holds it back. Nobody is told of their own act.
- Sellers are told their confirmed and new shares once both loads are measured, at each later correction and when it's finalized. They're told the old day, the new day and the reason when it's put off, and the reason when it's called off.
- Agents are mailed when a pair is ready to confirm, when the last approval comes, and when a seller refuses. Nobody who is disabled, or hasn't used their invitation, is mailed any news.

### People
- Every change of role, and every Disable, asks first. The question names the person, their email address and the act, and its button names the act. It warns of loads only for a seller who is in the market, and of invitations only where the act withdraws them. If it's no longer true when it's answered, it's asked again. Cancel changes nothing, and neither Enable nor Delete asks.
- Only an unused invitation can be deleted, which ends its link and frees its address. An agent who isn't an admin can only delete a seller's.
- People whose invitations went with an admin can be invited again. Demoting an admin who's disabled withdraws invitations too, and disabling them a second time doesn't.
- Names needn't be unique.
- A seller who is disabled, or made an agent, has their unshipped loads withdrawn for good. An unfinished shipment of theirs stays as it is, and nobody answers for them. A disabled seller can't approve, so an agent has to enable them or call it off. One who was made an agent still answers for their own share, and can act on that shipment as on any other.
