# Reviews

## January 9, 2027, at 823b2da
I found four small bugs, and no wrong bill, leak, lost data or panic.

Unless it says otherwise, each case starts as the ticket's do. Ann's “Pans” are 500 kg and 0.6 m³, Bo's “Pillows” are 80 kg and 3 m³, and shipment 1001 leaves on January 12.

### What I tried
- **The built server, with a mail relay.** I called it as a visitor, an outsider and a seller, and as an agent who acts on an admin. I sent 16 put-offs at once, killed and restarted it, and had the relay defer mail. Reasons were blank in Unicode, 500 emoji, a NUL, markup and mail commands. First days went back to the year 0.
- **Upgrades.** I opened the first release's data with the release before putting off, and then with this one. A waiting pair, an unweighed shipment and an approval all came through.
- **The page.** I left Approve, Measure and Put off open while someone else corrected a load or called the shipment off, and pressed “Put it off” again after a lost reply. I also tried “Post again” after other typing, numbers written in four languages, two far time zones, midnight on the desk, and windows from 390 to 1,280 pixels wide.
- **Size.** I put up to 31,000 loads on one route, and up to 128,000 offers.

### Bugs, worst first
1. **A ranking says that the hidden partners are no better than those shown, when they are.**
   - Input: Ann posts a load like the pans. Bo posts 25 like the pillows, and “Shades”, 50 kg and 1 m³, for which he accepts Ann's load. Ann opens her ranking.
   - Right: nothing should suggest that the five hidden partners are no better than “Shades”. Each saves her $799.60, and “Shades” saves her $234.00.
   - Seen: it lists numbers 1 to 20 and then “Shades”, as number 26. Directly under that it says “The other 5 would save you no more than these.”
2. **An agent's statement cuts off the sizes in a window about 1,000 pixels wide.**
   - Input: the pans measure 512.5 kg and 0.625 m³, and the agent opens the statement at 1,024 pixels. Or a load is posted as 2,400.5 kg and 160.125 m³, and its statement is opened at 1,000.
   - Right: the posted and measured sizes can be read whole, side by side, since the new bill rests on them. They can at 390 and at 1,280.
   - Seen: “512.5 kg, 0.625…” for the first, and “2,400.5 kg, 16…” for the second. A load posted at 20.125 m³ and measured at 20.126 reads “18,500.5 kg, 2…” in both columns.
3. **News of a day next year reads as this year's.**
   - Input: on January 9, 2027, two loads can ship from January 4 to 9, 2028, and the agent confirms them for January 9, 2028.
   - Right: the sellers can tell that it leaves in a year, as they can from the statement.
   - Seen: the update says “‘Pans’ leaves on January 9”, which is today.
4. **“My loads” doesn't open for a large seller on a very busy route.**
   - Input: Ann has 1,000 loads like the pans, which is her limit. Thirty other sellers each have 1,000 bulky loads on the same route and days.
   - Right: her first screen opens in seconds. It's her only list of her loads, and everyone is within the limits.
   - Seen: its query took 4 s with 5,000 of those other loads, 8 s with 10,000 and 19 s with 20,000. With 30,000 it failed after 30 s, with 504. With 100 loads of her own and 5,000 others it took 0.3 s.

### For the owner to decide
Each of these follows NOTES.md, or isn't ruled out by it, and could hurt someone. I saw them all.

1. **Some shipments can't be put off at all.** These are the two open questions in NOTES.md. A shipment that's confirmed for the sellers' last shared day still offers “Put off…”, and even 1 day is refused. On January 27, shipment 1001 can't be put off either, though the sellers accepted days up to January 31: 14 days gets “January 26 has passed.” The agent is left with a false leaving day or a call-off, which is what the ticket set out to end.
2. **A seller's newest mail can be out of date.** The agent put off 1001, and the relay deferred Ann's mail once. The agent then called it off. Ann got “called off” at once, and “put off from January 12 to January 14” five minutes later.
3. **A seller who's made an agent can bill their own shipment.** Bo measured his own pillows at 2.9 m³ and finalized, which cut his share from $1,204.40 to $1,137.60. Nobody was asked. The statement says “Confirmed by Admin”, and doesn't say who measured or finalized.
4. **Any seller with a matching load can wipe another's updates.** Cy made an offer to Ann and took it back, 50 times. That pushed out all her other updates, including a request to approve and the news of a put-off. Her list of loads still asked for the approval.
5. **Enough accounts can keep an agent from repricing or closing a route.** The limits are for each account, anyone can join, and mal+1@, mal+2@ and so on count as different addresses. With 64 accounts at 2,000 offers each, repricing and closing both failed after 10 s, with 422. So did disabling the seller who had been sent the offers. With 56 accounts, repricing took 7.5 s. The offering accounts can still be disabled one at a time.

## January 9, 2027, at 853693d
This looks where the review above didn't, and its cases start the same way. I found four small bugs, all on the page, and no wrong bill, leak, lost data or panic. The code hasn't changed since, so that review's findings stand.

### What I tried
- **Accounts.** I invited, invited again, withdrew and disabled people, joined with a taken or invited address, used old links, and restarted with other values of ADMIN_EMAIL. A role changed or a session ended under an open page, and a second seller signed in on the same browser.
- **The page, in Chromium.** I tried the tables' search, the carton calculator, double clicks, a ranking that reorders under a click or a tap, Cancel and Back in forms, two tabs editing one load, eight tabs at once, a restart under an open page, long names and the print layout.
- **Mail.** I used accented addresses, one full mailbox among good ones, and no mail settings.
- **The data.** I cut each file of the store short, reached its folder through a link, started a second server on it, and set the clock back across a restart. A cut journal loses its end, with the library's warning.
- **A long history.** The agent's lists open in under a second with 10,000 shipments, and a ranking with 1,000 offers in 2.5 s. “My loads” takes 3 s with 2,000 shipped loads, and 14 s with 10,000.
- **Not tried.** Backups and the Dockerfile, since `stet deploy` needs a tool that wasn't installed.

### Bugs, worst first
1. **A search misses the rows that say “by sea” or “by air”.**
   - Input: Bo posts “Foam” for Shenzhen to Chicago by sea, and “Quilts” for Shenzhen to Seattle by air. The agent searches Loads for “sea”, and then for “Chicago by air”.
   - Right: the first finds the foam, and the second the loads that fly to Chicago. Their rows have those words, and no filter picks out a mode.
   - Seen: “sea” finds only the quilts, which go by air, and “Chicago by air” finds nothing. “air” doesn't find shipment 1001 on the desk or in Shipments either.
2. **A load that can have no partner is told to wait for one.**
   - Input: Ann enters 167 kg and 1 m³ on the route at 167 kg/m³, and posts it.
   - Right: nothing suggests that waiting or more days will help, since a pair is a heavy load and a bulky one, and this is neither.
   - Seen: the form says “Post it, and sellers who come later can find you”, and the load's screen says “a wider range of days finds more”. Each is beside “no partner can lower its cost”.
3. **Someone else's new load closes the Take down dialog.**
   - Input: the agent opens Take down for the 25th row of Loads, and types a reason. A seller then posts a load with an earlier last day.
   - Right: the dialog stays, since nothing about its load has changed.
   - Seen: it vanishes, and a notice quotes the reason. The agent has to find the load on the next page, and start again.
4. **Two things are drawn wrongly.**
   - Input: the agent opens Take down at 1,280 pixels. Bo calls himself “ShenzhenGoldenDragonHomeTextilesImportExportCoLtd”, and Ann opens her ranking at 390.
   - Right: the dialog's text starts at the left, like its field, and Bo's card fits the window.
   - Seen: the dialog's title, text and “Reason” are all against its right edge. Bo's name runs out of his card and off the screen, and the page scrolls sideways.

### For the owner to decide
Each of these follows NOTES.md, or isn't ruled out by it, and could hurt someone. I saw them all.

1. **“Make admin” asks the same question as “Disable”, which is next to it.** For a seller, both ask “Take Cy out of the market?”, and speak only of withdrawing his loads. An admin who means to disable Cy, and presses the wrong one, is told nothing that would stop them. “Go ahead” made him an admin.
2. **An admin who's disabled can come back.** Di, an admin, invited a second address of hers as an admin, and was then disabled. The link still worked, and with it she disabled the first admin. People lists the invitation, but not who sent it.
3. **A seller can refuse after the goods were due to arrive, and nobody pays.** The pillows measured 3.2 m³, and Bo didn't answer. On January 20, three days after it was expected, he refused, and the charge became $0. An agent who lets a shipment leave before it's final risks the whole bill, which the statement says “stands” until then.
4. **A seller's last mail can say that a plan is off while its partner waits.** Ann and Bo had agreed, and the agent cut the rate to $3.90. Bo accepted again at once. Ann was mailed that the plan “is off”, and got no mail of his new offer, since it came within the hour. Such mail is dropped, and isn't sent later.
5. **A load can be posted to a place that its seller didn't choose.** Ann chose Shenzhen to Boston by air, which had no loads. While she typed, the agent changed it to Denver by sea. The text in her Route field changed, but nothing stopped her, and the load was posted for Denver.
6. **One seller can pass for another.** Cy joined as “Bo”, and posted the same “Pillows”. Ann's ranking gave the two the same goods, name, size and days, and she's never shown anything else of a partner.
7. **Two accounts can flood the agents' mail.** Ann and Bo agreed and backed out 300 times in 2 s, and the agent got 300 mails.
8. **The carton calculator refuses ordinary figures, and doesn't say why.** A length of 60.96 cm, which is 24 inches, is erased with “This isn't valid.” A carton of 0.125 kg is erased too. Nothing says how many decimal places it takes.
