# Reviews

## 2027-01-08, of b260659

Five bugs were found, and none is fixed. None is in the readings, and nothing that was tried broke a claim.

**What was tried.** On the page: odd text in a reading and a weight, double clicks, two tabs, full storage, Undo of the next day and the sample, corrected landings, Now on the evening before, and boards of up to 60 slots. Through the rules: 600 generated days of 40 launches, landings, readings, take-backs, swaps and edits each, in which no ready flight broke the reserve or left uncharged, and nothing panicked. Then over two million small boards, following the urgent cards from the top, with and without a routine parcel's swap or filling. Each bug was then seen on the page.

Unless a case says otherwise: no wind, a 20% reserve, 15 minutes to cool, 900 W chargers, 10 minutes to turn around, and 16 slots, every 15 minutes from 07:00. Parcels weigh 1 kg, go north and are packed, Kaduha is 50 km away and Gitwe 10. A1 and A2 fly at 100 km/h on 480 W, and batteries are 1,000 Wh when new, and full.

### Bugs, worst first

**1. Fill empty slots adds a routine parcel, and an urgent one loses the swap that would deliver it.**

- *Input:* 6 slots. B1 to B4 have 60, 50, 40 and 100% health. Urgent Nemba (40 km) is at 07:30 on A1 and B4, and routine Ruli (10 km) at 08:15 on A2 and B3. Urgent Kaduha (70 km) and routine Gitwe (30 km) are waiting. Kaduha's card offers an ordinary swap, "Nemba moves from 07:30 to 07:00 and takes B1 in place of B4". By that and its next card, it arrives at 07:57. Press Fill empty slots instead.
- *Right:* Kaduha can still get there as soon by its cards. Rule 3 says that a routine parcel that filling adds can't spoil an urgent one's ordinary swaps, singly or from the top card down.
- *It did:* put Gitwe at 07:15. Kaduha now has no card at all, and says "No empty slot will work".
- *With held parcels:* 7 slots, A1 at 120 km/h, and healths of 50, 70, 30 and 50%. Urgent Nemba (40 km) is held at 07:15 on A2 and B1, and urgent Kaduha (50 km) at 07:45 on A1 and B1. Routine Gitwe (40 km) is waiting. Taking the top card twice delivers them at 07:35 and 08:00. After Fill empty slots, the top card is a different one, which warns that Kaduha "then couldn't go at all", and Kaduha is left with no swap.

**2. A routine parcel's suggested swap delays an urgent parcel, with no warning.**

- *Input:* 4 slots, A1 at 120 km/h, and healths of 50, 80, 30 and 90%. Urgent Nemba (20 km) is at 07:00 and routine Gitwe (50 km) is held at 07:15, both on A2 and B2. Urgent Kaduha (70 km) is waiting, and its card offers a last resort that arrives at 07:50. Press Swap on Gitwe's card, "Nemba flies on A1 and takes B3 in place of B2".
- *Right:* Kaduha can still arrive at 07:50, or that swap isn't offered. SPEC.md says that a suggested swap never delays an urgent parcel for a routine one. Rule 3 opens with the same words, though its details name only ordinary swaps.
- *It did:* make Gitwe ready. Kaduha's card is gone, and its soonest arrival is 08:05.
- *A longer delay:* 10 slots, A1 at 120 km/h, and healths of 80, 40 and 30%. Routine Gitwe (60 km) is held at 07:30 on A1 and B3, and urgent Nemba (30 km) at 07:45 on A2 and B3. Urgent Kaduha (60 km) is waiting. Taking the top card twice leaves Kaduha "Could arrive by 07:36". With Gitwe's swap first, the top card twice delivers it at 09:30.

**3. A slot's dialog saves over another tab's change, and can move an urgent flight without naming it.**

- *Input:* B1 and B2. Urgent Kaduha (50 km) and routine Gitwe (10 km) are waiting. In one tab, open the empty 09:00 slot. In another, press Fill empty slots, which puts Kaduha at 07:00, arriving at 07:30. Press Save in the first.
- *Right:* it's refused, as in the other forms. README.md says that a form won't save over what another tab has changed since it was opened.
- *It did:* show no parcel, a green "Ready" and no warning. Save moved Kaduha to 09:00, arriving at 09:30.
- *In one slot:* open Kaduha's dialog in both tabs. Save B2 in one, and then A2 in the other. The flight is back on B1, and nothing says so.

**4. A parcel that will be packed after midnight is ready, and can be launched, before then.**

- *Input:* a first launch of 12:00 and 60 slots, so the last is 02:45 +1. Set Now to 23:30. Add Kaduha (50 km) with "Packed at, if not yet" 00:30, and press Fill empty slots.
- *Right:* it leaves no sooner than 00:30 +1. Rule 1 needs a packed parcel, and that time is an hour ahead and within the board's slots. README.md's 12-hour rule for night shifts doesn't reach this shift.
- *It did:* say "Could arrive by 00:00 +1", make it ready at 23:30, and launch it.

**5. After the charger power is lowered, the page gives two answers for when a battery is full.**

- *Input:* only B1. Kaduha left at 07:00 and landed at 08:00 with 47%. Gitwe left at 09:00 and landed at 09:12 with 87%. Nemba (10 km) is at 10:00. Set the chargers to 250 W, and Now to 10:00.
- *Right:* one answer. B1 left full at 09:00, so by its last flight it's full at 09:59.
- *It did:* show "full again 09:59" for Gitwe and "Full" on the timeline. But the map says that no full battery is on the shelf, and Nemba is held, as "B1 isn't cooled and charged until 10:23".

### For the owner to decide

These follow README.md's rules or limits. Each was tried, and could hurt.

- **Should correcting a landing drop a reading?** Land Kaduha at 08:00 with 47%, and read B1 at 10%, so it's full at 09:15. Take the landing back, and enter 08:01. The reading goes with no word, B1 is full at 08:52, and a 09:00 flight turns ready.
- **Is a battery that's out of service on a charger?** Read one at 5% at 07:00, and put it back in service at 09:00. It's ready at once for 50 km, while its row says "5% at 07:00".
- **Should a new charger power count for the past?** Read B1 at 0% at 08:45. At 09:00 it has 22%. Change 900 W to 4,000 W, and it's full at that minute.
- **Should a card say when two urgent parcels compete?** With one battery, which a routine flight has, two waiting urgent parcels are each offered it with no warning. After one's Swap, the other has no card and can't go. With three urgent 50 km parcels and two fit batteries, the held one's ordinary swap moves another from 07:45 to 09:30 in the line-up.
- **Should an overdue flight be drawn in the air?** The timeline and the map now rest at Now, where an overdue flight has no aircraft on the map, and its battery says "47%, cooling".
- **Should "Wear today" count flights that haven't left?** Kaduha landed at 08:00 with 47%, and Gitwe is ready at 09:00 on its battery. Reading 50% at 08:45 changes that column from 2 to 1 Wh, since Gitwe is then held. The ticket on readings says that a reading changes no battery's wear.
- **Is a large board fast enough?** It had 60 slots, 15 aircraft, 30 batteries and 70 parcels, of which 23 were urgent and 25 waiting. In a page test, opening it took under 10 s. With one change of wind, which held 23 flights, that was 29 s, and with every card shown too, 72 s.
