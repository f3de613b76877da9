# Reviews

Each review is as it was written. Bugs 1 to 4, 6, 8 and 9 have since been fixed, and README.md gives what's left as limits.

## 2027-01-08, of b260659

Five bugs were found, and none is fixed. None is in the readings, and nothing that was tried broke a claim.

**What was tried.** On the page: odd text in a reading and a weight, double clicks, two tabs, full storage, Undo of the next day and the sample, corrected landings, Now on the evening before, and boards of up to 60 slots. Through the rules: 600 generated days of 40 launches, landings, readings, take-backs, swaps and edits each, in which no ready flight broke the reserve or left uncharged, and nothing panicked. Then over two million small boards, following the urgent cards from the top, with and without a routine parcel's swap or filling. Each bug was then seen on the page.

Unless a case says otherwise: no wind, a 20% reserve, 15 minutes to cool, 900 W chargers, 10 minutes to turn around, and 16 slots, every 15 minutes from 07:00. Parcels weigh 1 kg, go north and are packed, Kaduha is 50 km away and Gitwe 10. A1 and A2 fly at 100 km/h on 480 W, and batteries are 1,000 Wh when new, and full.

### Bugs, worst first

**1. Fill empty slots adds a routine parcel, and an urgent one loses the swap that would deliver it.**

- *Input:* 6 slots. B1 to B4 have 60, 50, 40 and 100% health. Urgent Nemba (40 km) is at 07:30 on A1 and B4, and routine Ruli (10 km) at 08:15 on A2 and B3. Urgent Kaduha (70 km) and routine Gitwe (30 km) are waiting. Kaduha's card offers an ordinary swap, "Nemba moves from 07:30 to 07:00 and takes B1 in place of B4". By that and its next card, it arrives at 07:57. Press Fill empty slots instead.
- *Right:* Kaduha can still get there as soon by its cards. Rule 3 says that a routine parcel that filling adds can't spoil an urgent one's ordinary swaps, singly or from the top card down.
- *It did:* put Gitwe at 07:15. Kaduha now has no card at all, and says "No empty slot will work".
- *With held parcels:* 7 slots, A1 at 120 km/h, and healths of 50, 70, 30 and 50%. Urgent Nemba (40 km) is held at 07:15 on A2 and B1, and urgent Kaduha (50 km) at 07:45 on A1 and B1. Routine Gitwe (40 km) is waiting. Taking the top card twice delivers them at 07:35 and 08:00. After Fill empty slots, the top card is a different one, which warns that Kaduha "then couldn't go at all", and Kaduha is left with no swap.

**2. A routine parcel's suggested swap delays an urgent parcel, with no warning.**

- *Input:* 4 slots, A1 at 120 km/h, and healths of 50, 80, 30 and 90%. Urgent Nemba (20 km) is at 07:00 and routine Gitwe (50 km) is held at 07:15, both on A2 and B2. Urgent Kaduha (70 km) is waiting, and its card offers a last resort that arrives at 07:50. Press Swap on Gitwe's card, "Nemba flies on A1 and takes B3 in place of B2".
- *Right:* Kaduha can still arrive at 07:50, or that swap isn't offered. SPEC.md says that a suggested swap never delays an urgent parcel for a routine one. Rule 3 opens with the same words, though its details name only ordinary swaps.
- *It did:* make Gitwe ready. Kaduha's card is gone, and its soonest arrival is 08:05.
- *A longer delay:* 10 slots, A1 at 120 km/h, and healths of 80, 40 and 30%. Routine Gitwe (60 km) is held at 07:30 on A1 and B3, and urgent Nemba (30 km) at 07:45 on A2 and B3. Urgent Kaduha (60 km) is waiting. Taking the top card twice leaves Kaduha "Could arrive by 07:36". With Gitwe's swap first, the top card twice delivers it at 09:30.

**3. A slot's dialog saves over another tab's change, and can move an urgent flight without naming it.**

- *Input:* B1 and B2. Urgent Kaduha (50 km) and routine Gitwe (10 km) are waiting. In one tab, open the empty 09:00 slot. In another, press Fill empty slots, which puts Kaduha at 07:00, arriving at 07:30. Press Save in the first.
- *Right:* it's refused, as in the other forms. README.md says that a form won't save over what another tab has changed since it was opened.
- *It did:* show no parcel, a green "Ready" and no warning. Save moved Kaduha to 09:00, arriving at 09:30.
- *In one slot:* open Kaduha's dialog in both tabs. Save B2 in one, and then A2 in the other. The flight is back on B1, and nothing says so.

**4. A parcel that will be packed after midnight is ready, and can be launched, before then.**

- *Input:* a first launch of 12:00 and 60 slots, so the last is 02:45 +1. Set Now to 23:30. Add Kaduha (50 km) with "Packed at, if not yet" 00:30, and press Fill empty slots.
- *Right:* it leaves no sooner than 00:30 +1. Rule 1 needs a packed parcel, and that time is an hour ahead and within the board's slots. README.md's 12-hour rule for night shifts doesn't reach this shift.
- *It did:* say "Could arrive by 00:00 +1", make it ready at 23:30, and launch it.

**5. After the charger power is lowered, the page gives two answers for when a battery is full.**

- *Input:* only B1. Kaduha left at 07:00 and landed at 08:00 with 47%. Gitwe left at 09:00 and landed at 09:12 with 87%. Nemba (10 km) is at 10:00. Set the chargers to 250 W, and Now to 10:00.
- *Right:* one answer. B1 left full at 09:00, so by its last flight it's full at 09:59.
- *It did:* show "full again 09:59" for Gitwe and "Full" on the timeline. But the map says that no full battery is on the shelf, and Nemba is held, as "B1 isn't cooled and charged until 10:23".

### For the owner to decide

These follow README.md's rules or limits. Each was tried, and could hurt.

- **Should correcting a landing drop a reading?** Land Kaduha at 08:00 with 47%, and read B1 at 10%, so it's full at 09:15. Take the landing back, and enter 08:01. The reading goes with no word, B1 is full at 08:52, and a 09:00 flight turns ready.
- **Is a battery that's out of service on a charger?** Read one at 5% at 07:00, and put it back in service at 09:00. It's ready at once for 50 km, while its row says "5% at 07:00".
- **Should a new charger power count for the past?** Read B1 at 0% at 08:45. At 09:00 it has 22%. Change 900 W to 4,000 W, and it's full at that minute.
- **Should a card say when two urgent parcels compete?** With one battery, which a routine flight has, two waiting urgent parcels are each offered it with no warning. After one's Swap, the other has no card and can't go. With three urgent 50 km parcels and two fit batteries, the held one's ordinary swap moves another from 07:45 to 09:30 in the line-up.
- **Should an overdue flight be drawn in the air?** The timeline and the map now rest at Now, where an overdue flight has no aircraft on the map, and its battery says "47%, cooling".
- **Should "Wear today" count flights that haven't left?** Kaduha landed at 08:00 with 47%, and Gitwe is ready at 09:00 on its battery. Reading 50% at 08:45 changes that column from 2 to 1 Wh, since Gitwe is then held. The ticket on readings says that a reading changes no battery's wear.
- **Is a large board fast enough?** It had 60 slots, 15 aircraft, 30 batteries and 70 parcels, of which 23 were urgent and 25 waiting. In a page test, opening it took under 10 s. With one change of wind, which held 23 flights, that was 29 s, and with every card shown too, 72 s.

## 2027-01-08, of f820012

This one looked where the review above didn't. Five more bugs were found, and none is fixed. They're numbered on from its five, and its defaults apply. Nothing that was tried broke a claim.

**What was tried.** On the page: swaps and filling around an overdue flight, wear at the edge of a battery's range, a flight that turns back, changes of shift, a question left open while another tab works, a drag while another tab launches or removes that parcel, Ctrl+Z inside dialogs, weights typed in four languages, long names, a phone in dark mode, a saved day cut short, and 720 random steps from the middle of a day. On the built site in Chromium: double clicks on a Save that lies over Launch or Take back, which did no harm, and timings on 58 boards of 30 to 60 slots. There a change of wind took up to about 5 s, and the slowest step was 29 s, to show 17 more cards. Through the rules: 1,500 generated days of readings, launches, landings and take-backs, in which the timeline, the map and the board agreed on which batteries were full.

### Bugs, worst first

**6. A routine parcel's swap takes an urgent flight's full battery, and gives it one that's overdue.**

- *Input:* B1, B2, and a third aircraft, A3. Gitwe is at 07:00 on A1 and B1, routine Nemba (50 km) at 07:30 on A2 and B1, and urgent Kaduha at 07:45 on A3 and B2. Launch Gitwe, and set Now to 07:20, when it's overdue. Nemba's card offers "Kaduha takes B1 in place of B2" and "Nemba takes B2 in place of B1". Press Swap, and launch Nemba.
- *Right:* Kaduha still arrives at 08:15, as it does without the swap. SPEC.md and rule 3 say that a suggested swap never delays an urgent parcel for a routine one. This swap works only if Gitwe lands by 07:21, and the board already shows it as overdue.
- *It did:* offer the swap with no warning, and launch Nemba without asking. That held Kaduha at once, with B2 gone, and its card said "arrives at 08:30 in place of 08:15". With Gitwe landed at 07:31 with 60%, that was 08:45.
- *With an aircraft:* Gitwe left at 07:00 on A1, and is still out at 09:05. Urgent Kaduha is ready at 09:15 on A2 and B2. Routine Nemba (20 km, 3 kg) is held at 09:30 on B3 and A2, which alone can carry it. Nemba's swap is "Kaduha flies on A1". Kaduha then can't be launched, and is held at 09:15.

**7. There's no warning when a short trip wears the only fit battery out of a long one's range.**

- *Input:* B1 is 1,220 Wh when new, at 80% health, and B2 is at 50%. Gitwe is at 07:00 on A1 and B1. Routine Kaduha (75 km) is at 08:00 on A2 and B1.
- *Right:* the short-trip warning, as in SPEC.md and rule 4. B1 is the only battery fit for Kaduha, and Gitwe's 1 Wh of wear is all that stops it. With Gitwe on B2, both are ready.
- *It did:* hold Kaduha, name no short trip, and say "No swap was found". Gitwe's dialog calls B1 "Full", and not "Needed later". If Kaduha is waiting, and packed at 08:00, the board says "no long trip has lost its battery". Once Gitwe has flown, no slot will work for Kaduha.

**8. Ordinary names are cut off, so that batteries and aircraft can't be told apart.**

- *Input:* in the sample, name three batteries "Battery 1" to "Battery 3", and the aircraft "9XR-UAS-001" to "9XR-UAS-004". The window is 1,920 px wide.
- *Right:* each lane says which battery it is, and each slot which aircraft to launch.
- *It did:* call all three lanes "Batte…", and the aircraft in every slot "9XR-UAS-…". At 1,280 px, batteries named "LiPo 12S pack 01" to "06" lose their numbers in the slots too, and the short-trip mark beside one is hidden. A launched flight has no dialog in which to look them up.

**9. Set Now saves over another tab's later Now, and reopens slots that are past.**

- *Input:* B1 and B2. Kaduha is ready at 07:00 on A1 and B1, and Gitwe at 08:00 on A2 and B2. In one tab, set Now to 07:10, and leave its question open. In another, set Now to 09:00 and go on, so that both flights are held. Press Go on in the first.
- *Right:* it's refused. README.md says that a form won't save over what another tab has changed since it was opened.
- *It did:* put Now back to 07:10 in both tabs, and make Gitwe ready for 08:00 again.

**10. The Batteries tab gives a range that the battery can no longer fly.**

- *Input:* as in bug 7, with Kaduha waiting. Launch Gitwe, land it at 07:12 with 87%, and set Now to 08:00.
- *Right:* 73 km for B1, as the map says. The tab calls the range the farthest clinic that the battery can serve "and return above the reserve".
- *It did:* show 75 km, while Kaduha, at 75 km, says "No empty slot will work".

Bug 4 has a second case. With Now at 20:00 on the evening before, an urgent parcel that's to be packed at 21:00 says "No empty slot will work", and still does at 07:00.

### For the owner to decide

- **Should a parcel that turned back count as delivered?** Launch urgent Kaduha at 07:00, and land it at 07:10, 20 minutes before it could have arrived. It gets no card and doesn't go back to waiting, the summary says "Urgent ready 0 of 0", and Start the next day removes it "as delivered".
- **Should filling count on an overdue aircraft while another is idle?** With A1 overdue since 07:12, and A2 free, Fill empty slots at 09:05 puts urgent Kaduha on A1 at 09:15. It's "Ready", but Launch is refused, and at 09:15 it's held.
- **How is a lost aircraft recorded?** Start the next day is refused until a landing is made up, or the launch is taken back.
- **Should filling ask before it passes over a last resort?** With only B1, which routine Gitwe (50 km) has at 07:00, waiting urgent Kaduha's card offers 07:30 in place of 09:30. Fill empty slots takes 09:30, and the card goes.
- **Should an old reading outrank a newer "Charge at first launch"?** Read B1 at 100% at 20:00 on the evening before. At 07:00, change that field to 30%. The row shows both, and Kaduha is ready at 07:00.
- **Should Start the next day say that it clears "Packed at"?** A parcel that's entered for tomorrow, to be packed at 09:30, then says "Could arrive by 07:30". Neither the question nor README.md mentions it.
- **Should the next shift be able to start sooner than a day later?** On a shift from 02:00, B1 lands at 06:45 with 25%, and is full at 07:50. The first launch can only be changed after Start the next day. Set it to 07:00 then, and B1 is ready at 07:00.
- **Should the settings ask before they put a ready flight in the past?** With Now at 07:25, changing 15 minutes between slots to 10 moves urgent Kaduha from 07:30 to 07:20, where it has missed its slot.
