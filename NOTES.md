# Notes

## Open questions for the owner
- **May a seller's invitation that outlasted an admin still be raised to an agent's or an admin's?** For now a remaining admin can, and the same link then gives the new role. That counts as their own, new invitation, since they could as well invite that address again.
- **Should there be a limit on unused invitations to be an agent or an admin?** There's none for now, and they're all withdrawn in the change that disables or demotes an admin. That works with 40,000. With 120,000, which a script can send in a minute, the change is refused as too large, and the admin stays until enough are deleted.

## Rules that always hold

### Who may see and do what
- A **visitor** sees how the app works, and can join as a seller without anyone's approval. They see no routes, loads or people.
- A **seller** sees the routes and their own loads, updates and shipments. Of another seller's load they see its goods, size, dates and seller's name, and only while it could be a partner of one of theirs, or once they share a shipment, when they also see its measured size. Their updates keep the names that earlier partners had while they were partners. Before posting, they see how many partners a load would have, and the best saving. They never see another seller's email address or pickup details.
- Only its seller can post or edit a load, accept a partner for it, or approve or refuse its new share.
- An **agent** enters routes, rates and volume conversions, sees every waiting load and every shipment, sees sellers' email addresses on the desk and on statements, confirms or turns down what two sellers have accepted, and can take a load down. They measure a shipment's loads, and put it off, finalize it or call it off. Agents don't post loads, and can't accept or approve for a seller.
- An **admin** is an agent who also gives out roles.
- Once an admin is disabled or demoted, no invitation that was unused then can make anyone an agent or an admin. Every unused invitation to be either is withdrawn, whoever sent it and whenever, and invitations to be a seller stay. An admin who hasn't used their own invitation doesn't count.
- There's one freight agency, so all agents share the same routes and the same desk.

### Money
- A load, or two billed as one, is charged for its actual weight or its volume weight, whichever is greater. There's no minimum charge, and weights aren't rounded. The charge is in US dollars, rounded up to a cent.
- Neither seller ever pays more than they would alone. On a weighed shipment, that's what the measured load would cost alone.
- The two shares add up exactly to the combined charge. On a weighed shipment, that's the charge for the measured sizes, at the shipment's own rate and conversion.
- No seller's final share is above their confirmed share, unless they approved that very bill.
- Nobody owes anything for a shipment that's called off.
- The saving is divided equally, to the cent.
- Partners are ranked by the money saved, with the most first. Nothing that a ranking says of a saving is false.

### Shipments
- A shipment needs both sellers' acceptance, and then an agent's confirmation.
- Nobody is held to figures that they didn't accept.
- Nobody ships with goods that they didn't accept, or with a longer time in transit than they accepted.
- An acceptance is canceled only by one of the pair's sellers, by an agent once both have accepted, or for one of the causes below.
- A load can join only one shipment, and is marked as shipped only if it's in one.
- Editing a load's size, or making any change to its goods, cancels every acceptance for it, whether its seller's or a partner's. Changing it back doesn't restore them.
- A shipment leaves on a day that suits both sellers, and that hasn't passed, whether it's being confirmed or put off. A day ends at midnight UTC.
- A shipment has the pickup details that the agent was shown.
- A shipment's names, goods, accepted days, first confirmed day, time in transit, pickup details, posted sizes and confirmed bill never change, and nor do its loads. The exception is one that was confirmed before names were kept, which shows current names.
- A final or called-off shipment never changes. One that was saved before loads were weighed is final as it stands.

### Mail about offers
- A seller is mailed about an offer that goes on waiting for them, or about a newer one for that load, within about an hour.
- Mere offers never cause more than one mail an hour for a load.

### Weighing
- A shipment is “To weigh” until both loads are measured, then “Awaiting approval” while a seller who's asked hasn't approved, and then “Ready to finalize”. Only an agent makes it “Final”, and only from there. Time passing changes no stage.
- A seller is asked exactly when their new share is above their confirmed share. They can approve or refuse, and refusing calls the shipment off.
- A seller who is asked can still refuse after the leaving day, so the agent should finalize before the goods leave.
- An approval can't be taken back. Any change to a measurement cancels both, and changing it back restores none.
- Approving, refusing and finalizing are turned away if the measurements differ from those that were shown.
- An agent can call off a shipment that isn't final, with a reason. It keeps its number, its statement and its loads.

### Putting off
- Only an agent puts off a shipment, and never one that's final or called off. They give a reason, and the sellers don't have to approve.
- The leaving day and the expected day both move later by 1 to 14 whole days, which can be done more than once. Nothing else changes them.
- A shipment is never put off past the last day that both sellers accepted, nor to a day that has passed. One that can't leave by that last day has to be called off. One that's more than 14 days late can't be put off, though it can still be finalized or called off.
- Putting off changes no bill, measurement, approval, stage or time in transit.
- It's turned away if the leaving day differs from the one that was shown. Whenever it's turned away, the agent is told why, nothing changes and no news is sent.

## Other rules that a user would notice
- Partners are a heavy load and a bulky one, from different sellers, on the same open route, with a shipping day in common and at least a cent to save.
- If the saving has an odd cent, the seller of the bulky load gets it, which on a new bill is the load that was confirmed as bulky. Of two partners that save the same, the one that was posted first ranks higher.
- A seller may accept several partners for one load. The first to accept too gets it: both loads are then held for the agent, and their other offers are closed.
- Either seller can back out until the agent confirms. That cancels both acceptances.
- Acceptances are also canceled when a load moves to another route, drops an accepted day that's today or later, or is withdrawn, and when the last accepted day has passed.
- Every acceptance on a route is canceled when its rate or conversion changes, when it closes, and when its time in transit gets longer, even if that only undoes an earlier cut.
- Acceptances from an earlier release are kept, and count as made on the goods and the time in transit that they had at the upgrade.
- New pickup details, added days, dropping only days that have passed, and a shorter time in transit cancel nothing, and nobody is told. A pair goes on showing the days that were accepted.
- If an edit changes the goods, that's the cause that partners are given, under the name that they knew.
- A load's last day has to be within a year.
- A ranking opens with the best 20 partners, and any other for which someone has accepted. The seller can ask for 20 more, again and again, until all are listed. Wherever partners are left out above one that's listed, it says how many, and nothing of their savings. Only those below all that are listed are said to save no more.
- A seller can have 1,000 loads that are neither shipped nor withdrawn, counting those whose days have passed, and 2,000 offers waiting for an answer. They can always take up someone else's offer. Both limits are for each account.
- A seller's newest 100 updates are kept. Each appears at once, and only once. Each is also mailed, except that news of a mere offer isn't mailed within an hour of other mail about that load. Agents are mailed when a pair is ready to confirm.
- An offer that comes within that hour is mailed once the hour is up, if it's still waiting, even across a restart. If several are, one mail tells of the newest, and if none is, nothing is sent. That mail starts a new hour. News that a mere offer has ended isn't mailed later, and nor is an offer that an earlier release left unmailed.
- A route's places and mode can't be changed while any load is on it, even one that's shipped or withdrawn. With none, they can be, and a seller who had already chosen it in a form gets the new ones.
- An acceptance or a confirmation is refused if the pair's route, time in transit, figures, goods or sellers' names have changed since they were shown. A confirmation is also refused if either load's pickup details have, and a take-down if anything in the load's row has.
- A measurement has the limits for posting. It can be corrected until the shipment is final or called off, but not removed. Saving the same figures does nothing, and nor does approving twice. An agent whose screen didn't have that load's latest measurement is asked to look again first.
- Posted and measured sizes, and the buttons for measuring, are shown whole in any window from 390 pixels wide.
- The new bill stands even if it saves nothing, or a load is no longer heavy or bulky.
- Amounts and totals in lists and on a seller's loads use the final bill, or the confirmed one until then. A called-off shipment adds nothing to them, or to the count of shipments.
- A called-off statement names the agent as they were called then, or the seller who refused by their name on the shipment. A refusal needs no reason. It says “Was to leave”, and has no expected day.
- Once a shipment is put off, lists and the desk go by its new day. Its statement also gives the day that was first confirmed and the latest reason, even after it's final or called off.
- “Post again” opens the form for a new load, filled in from a called-off one, with its measured size if it has one. The usual checks apply, and it can be used more than once.
- The desk lists the shipments that are neither final nor called off, by leaving day and then by number, and marks those whose day has passed.
- Sellers get an update and mail with their confirmed and new shares once both loads are measured, at each later correction and when it's finalized, one with the old day, the new day and the reason when it's put off, and one with the reason when it's called off. Agents are mailed when the last approval comes, or a seller refuses. Nobody is told of their own act.
- Every change of role, and every Disable, asks first. The question names the person, their email address and the act, and its button names the act. It warns of loads only for a seller who is in the market, and of invitations only where the act withdraws them. If it's no longer true when it's answered, it's asked again. Cancel changes nothing, and Enable doesn't ask.
- Enabling or promoting an admin again restores no invitation, but those people can be invited again. Demoting an admin who's disabled withdraws invitations too, and disabling them a second time doesn't.
- Names needn't be unique.
- A seller who is disabled, or made an agent, has their unshipped loads withdrawn. An unfinished shipment of theirs stays as it is, and nobody answers for them. A disabled seller can't approve, so an agent has to enable them or call it off. One who was made an agent still answers for their own share, and can act on that shipment as on any other.
