# Drone Launch Slots

A dispatch board for a medical drone base. It pairs each parcel with a launch slot, an aircraft and a battery, records launches, landings and charge readings, and follows each battery's charge, range and wear through the day. It's a page with no server, and keeps the day in the browser. It's written in Stet, whose pages are experimental.

    stet run --watch    # serves it at http://127.0.0.1:8080, with Node 22.15 or later
    stet prove          # proves the claims
    stet test           # runs the tests, some of them in Chromium

## Using it

It opens on a sample morning in which two flights are held. Press **Swap** on each warning, from the top, and then **Fill empty slots**, and all twelve parcels are ready.

- Enter your own on the **Parcels**, **Batteries** and **Aircraft** tabs. The wind is at the top, and the reserve, cooling time, chargers and slots are behind the gear.
- Click a slot to choose its parcel, aircraft and battery. Each choice shows how it would do before you save. If it would make another held or waiting urgent parcel's soonest delivery later or impossible, the dialog names that clinic, and you can still save.
- Drag a flight's handle to another slot, or back to the waiting list. One that has missed its slot can't trade places, since that would put the other in the past. With the keys, that's Space, Left or Right, and Space again.
- **Launch** sends a ready flight off, and **Land** takes its real time and charge. **Take back** undoes either, even after a reload. **Set** moves Now, which doesn't follow the computer's clock.
- On the **Batteries** tab, **Enter** takes the charge that you read off a battery, as its *reading* at Now.
- Play or scrub the timeline to see the batteries drain and recharge, and the range on the map shrink while the best one is away. That doesn't move Now. Both go to Now whenever it or a reading changes, and when a day opens whose Now has been moved. With many batteries the timeline scrolls, and on a crowded map you point at a dot for its clinic.
- In a window 1,280 px wide or more, names of up to 16 characters show whole in the slots and at the head of each lane, and long ones give each flight two rows. Point at a name that's still shortened, such as a clinic's inside a short flight on the timeline, to see it whole.
- Changes are saved at once, and Undo takes them back until the page is reloaded. Nothing that's left open saves over what another tab has changed since. A slot's dialog is refused once that slot has changed, or its parcel has been put elsewhere. A question that would move Now is refused once Now has moved, and one that would replace the day, once anything has changed.
- A typed "Packed at" time means the first such time that's no earlier than three hours before Now, and the form shows which that is. It keeps that meaning until you type another. In a day that was saved before this rule, one that's more than 12 hours before the first launch means after midnight.

## The rules it keeps

1. **A pairing is ready only if its estimated return charge is above the reserve.** The reserve is a share of what the battery holds at that launch, so a worn one keeps fewer Wh. Exactly the reserve isn't enough. It also needs a packed parcel, a battery in service, and an aircraft that's in service, free, and within its load and wind limits. Any other flight is *held*. It stays on the ground, so it ties up nothing.
2. **No battery flies again before it has cooled and charged.** Batteries always launch full. A battery or aircraft that a launched flight or a reading leaves busy at the next day's first launch starts that day out of service, until you put it back.
3. **A suggested swap never delays an urgent parcel for a routine one.** An *ordinary swap* makes no urgent flight later, and takes nothing that a held or waiting urgent parcel needs by itself. One that gives a routine parcel a new flight also can't take what they need between them, which is their places in the line-up. Urgent parcels' swaps may compete with each other. The dispatcher can still move anything by hand.
   - A *routine change* is a routine parcel's swap, or a routine parcel that *Fill empty slots* adds. None delays what an urgent parcel's card offers, last resorts included, or any arrival that taking the top urgent card each time would lead to.
   - So there's none while an urgent parcel's card offers anything, and the page names that parcel. Nor is there one that would bring up such an offer, unless no held or waiting urgent parcel could have gone anyway.
   - Nobody knows when an overdue flight will land, so no routine change makes an urgent parcel count on its aircraft or battery. It hands neither to an urgent flight. An urgent flight that has one, and could arrive as soon without, is left a way to do so. And routine parcels wait while an empty slot could take a held or waiting urgent one.
4. **It warns when a shorter trip takes the only battery fit for a later, longer one,** which means that no other battery is both full and strong enough at that launch. One that's full at that minute is fit, even if a later flight has booked it. A parcel with no slot is judged at the next empty slot where it's packed and has an aircraft. The warning stays once the short trip has left.
5. **A held urgent parcel with no ordinary swap is offered a *last resort*, if it could fly.** That's any aircraft, battery and slot that would make it ready with no routine flight on the board, without changing another urgent flight or holding one that's ready. One that works with the routine flights left in place counts too. Launched flights stay put.
   - A waiting urgent parcel gets a card and a last resort too, if that would deliver it sooner than any empty slot could, or none would work.
   - A held parcel leaves and arrives no later than planned if it can. Otherwise the parcel arrives as soon as it can.
   - Routine flights that are in the way, or would turn held, go back to waiting. None goes back that could have stayed, and the rest don't move. That can release a held routine flight, which goes back too if it would hold a ready one, or if urgent parcels would do worse than before and better without it.
   - It may take what another held or waiting urgent parcel needs. The best way is one that doesn't, then one that sends nothing back, then one that changes least of the parcel's slot, aircraft and battery, and then the first to arrive. A waiting parcel takes the one with the fewest flights in its way.
   - The card lists every step, gives the new arrival if it's later or the parcel was waiting, and names each urgent parcel whose soonest delivery would be later or impossible. One Undo takes it all back.
6. **Fill empty slots gives each urgent parcel the opening that arrives first,** and on a tie the one with least of an overdue flight's aircraft and battery, and then the earlier slot. They choose before the routine ones, the farthest first, and "Could arrive by" is what one would get if it chose now. The *line-up* places them in the same way, and then the held urgent ones, each of which keeps its slot if it can arrive on time from there. No other order is protected.
7. **Nothing is put in a past slot,** which is one before *Now*. No swap, warning or estimate counts on one, and a flight that's still there is held, as having missed its slot.
   - Now is the first launch until it's moved. It can be set to any time that isn't before a recorded launch or landing, and recording a later one advances it.
   - A typed Now or landing time means the one nearest to Now, and the later on a tie.
   - Before Now passes ready flights, the board names them and asks.
8. **A launched flight keeps the slot, pairing, times and energy that it left with.** Only a ready flight can be launched, at its slot's time, and not while its aircraft or battery has a flight with no recorded landing.
   - Its parcel, aircraft and battery can be edited, which changes none of its figures. Neither they nor its slot can be removed, and the slots' times can't change.
   - Once Now is after its estimated landing, it's *overdue*, and is taken to land at Now.
   - A landing is after the launch. The energy used is the missing share of what the battery held at launch, rounded up, and the flight is flagged if the charge left is at or below the reserve.
   - Turnaround, cooling, charging and wear follow the real figures. They happen at the base, so they go by its settings as they are now.
   - A launch or a landing can be taken back until its aircraft or battery has launched again. Now stays put, so the flight may then be overdue, or have missed its slot.
9. **Start the next day removes only the parcels that were launched,** clears the readings and starts Now afresh. It clears each packing time too, unless that's after the new day's first launch. It's refused while a flight is in the air, and so is loading the sample.
10. **A battery's latest reading counts in place of what the board expected, until the battery next launches.** It's a whole 0 to 100%. What's left to charge is the missing share of what the battery holds, rounded up, at the usual rate. A reading changes no wear, and no launched flight's energy, launch or landing.
    - It doesn't shorten cooling. A battery that's read while it's cooling starts to charge once it has cooled, and isn't ready before then even at 100%.
    - A battery that's in the air can't be read. If a landing is taken back, a reading since then counts again only once the landing is recorded at or before its time. If a launch is taken back, the reading before it counts again.
    - Now can be set back before a reading, which still counts, so that battery can't leave before the reading's time. A new reading replaces any from its own time on.
    - The tab shows a reading while it counts. A launched flight's "full again" keeps to the last reading before its battery left again. Before a reading's time, the timeline and the map show what the board then expected.

## The estimates

A trip takes 30 Wh to launch and land, the aircraft's power for both legs, and 40 W for each kg on the way out. Each leg's time allows for headwind and crosswind, and times and energy are rounded up. A battery holds its energy when new times its health, and loses 1 Wh for each 1,000 Wh or part of that which a flight uses. It charges at a steady rate.

These figures and the sample's are made up. Don't fly a real aircraft by them.

## What's proved, and what's only tested

The lists below are proved for every base and plan, unless the code panics. The claims are in site/src/rules, in terms that readiness.stet, safety.stet, harm.stet, urgent_needs.stet, overdue.stet, ways.stet and short_trips.stet define. They're about the board's figures, and not what the page draws. They all take these as given:

- The trip estimates are right.
- Every battery charges as soon as it has cooled, even one that's out of service. Today's past charging goes by the settings as they are now.
- A parcel is packed at the minute that was saved for it.

**Ready flights**

- A flight is ready exactly when it keeps rules 1 and 2, its slot isn't past or launched, and its parcel hasn't left. Rule 2 there counts its battery's earlier launched flights too, at today's charger power, which can hold it needlessly (see Limits).
- The reserve is judged on what the battery's health allows, less the wear of its earlier flights that day.
- Between two ready flights on one battery, there's time to cool it and put back all that the first one used. Between two on one aircraft, there's time to turn it around.
- A ready flight has waited for each launched one on its battery or aircraft. That goes by the real landing and charge, or by a reading since. One that's still in the air is taken to land when it's due or at Now, whichever is later.
- No parcel is in two slots.

**Launches and landings**

- A launch succeeds exactly when the flight is ready, and every earlier launch of its aircraft and battery has a recorded landing. By the recorded figures, the battery has then cooled and charged, and the aircraft has turned around.
- A launch is recorded with its slot's time and its estimate, which keeps above the reserve. It's never held after that, and its landing changes none of the figures that it left with.
- Launching, landing, taking back and setting Now change no other flight's record.
- A landing can't be taken back once a later flight has left with its aircraft or battery. Taking back doesn't move Now.
- Setting Now is refused exactly when that's before a recorded launch or landing. A typed Now or landing time is read as the one nearest to Now, and the later on a tie.
- A typed packing time is read as the first that's no earlier than three hours before Now, unless it's the one that was saved, which keeps its meaning.
- No swap, last resort, filling, dialog's Save or move of a flight puts anything in a slot that's past or launched.
- The next day starts exactly when nothing is in the air. It removes just the launched parcels, and clears the readings. At the same first launch a day later, no battery or aircraft that's in service is still busy from a launched flight or a reading, and a parcel that's still to be packed has to wait for that.

Launches are kept apart from the plan, so a swap has no way to touch one. That each still has its parts, its slot and its slot's time is checked on every change, and when a day is opened.

**Readings**

- A reading is accepted exactly when its battery isn't in the air. It's recorded at Now, and is then the one that counts.
- Entering one changes no other record: no launched flight, no wear from those flights, and no other battery's readings. It can hold or release a flight that hasn't left, which changes "Wear today".
- Until it next launches, a battery that has been read is full exactly when there's been time to put back what was missing. That time starts at the reading, or once it has cooled if that's later. No launch comes sooner, and the swaps and warnings go by the same time.
- A launched flight's "full again" follows the last reading between its landing and its battery's next launch.
- A battery that hasn't been read today goes by its charge at first launch and its flights alone.

**Ordinary swaps.** Each is checked on every call, and it's proved that only one that keeps these promises is offered.

- Every urgent parcel that had a slot still has one, and neither leaves nor arrives later. Every parcel that was ready still is.
- A held parcel's swap makes it ready, and a waiting parcel's lets it be delivered sooner. Each step changes something.
- An urgent parcel that's still waiting or held has as early a *soonest delivery* as before. That's the best that it could do on any aircraft and battery, in its own slot or an empty one, with no other flight moved or held.
- If the swap is for a routine parcel, or gives one a new flight, no urgent parcel that's still waiting or held arrives later in the line-up.
- A routine parcel gets a swap only while no waiting or held urgent parcel is offered a swap or a last resort. None is offered one afterwards either, unless they all had no soonest delivery to lose.
- A routine parcel's swap gives no urgent flight an overdue aircraft or battery that it didn't have. While a flight is overdue, there's no such swap if a waiting or held urgent parcel has a soonest delivery.

**Last resorts.** What one does to the other flights is checked on every call, in the same way. Here a *way* is a slot, aircraft and battery that would work with no routine flight on the board. It can't take another urgent parcel's slot, or hold one that's ready.

- One is offered only to a held or waiting urgent parcel for which no ordinary swap was found. For a waiting parcel, it has to be sooner than any empty slot.
- A held urgent parcel that has a way is always offered an ordinary swap or a last resort. So is a waiting one whose way is sooner than any empty slot.
- It makes the parcel ready. It's late only if every way is, and then no way arrives sooner.
- Only routine flights go back to waiting. Every other flight keeps its slot, aircraft and battery, and is still ready if it was.
- If it releases a held routine flight, the waiting and held urgent parcels do no worse than before, or no worse than without that flight. That goes for their soonest deliveries and for the line-up.
- Keeping any one of the flights that go back would break one of these promises.

**What a choice costs urgent parcels.** The list for a last resort's card or a slot's dialog has exactly the other urgent parcels whose soonest delivery gets worse, with the right times. It covers only those that are waiting or held both before and after.

**Fill empty slots**

- It leaves every flight in its slot, with its aircraft and battery, and ready or held as it was. Every flight that it adds is ready.
- Waiting urgent parcels are placed before any routine one, and are passed over only if no empty slot, aircraft and battery would do.
- The opening that's found for an urgent parcel arrives first of all that there are, and on a tie has the fewest overdue parts, and then leaves first.
- The routine parcels that it then adds make no urgent parcel's soonest delivery later, nor its arrival in the line-up. They wait for the urgent parcels' offers, and for overdue flights, just as a routine parcel's swap does. That's checked on every call too.

**The short-trip warning.** Each is true, and none is missed where the short trip's battery is still away, cooling or charging. That leaves out a battery that the short trip has only worn.

**The map.** The areas that are set aside for the clinics' labels don't overlap.

The rest is only tested:

- the trip estimates, which are compared with trigonometry
- the reasons that are given for a hold, and the return charge that's shown
- making the line-up, that taking the cards in turn comes to an end, and that no routine change delays the arrivals that it leads to
- that a routine change leaves an urgent flight a way to do without what's overdue, which is compared with trying every way
- that an ordinary swap is found at all, which one is chosen, that it drops no held routine parcel from the board, and that a waiting parcel's swap eases its short-trip warning
- which last resort is chosen among those that are as prompt, which is compared with trying every way
- that filling gives the urgent parcels those openings in turn, that it places routine parcels, and which slot, aircraft and battery it gives those
- that the next day leaves in service what isn't busy
- that a new reading keeps the battery's earlier ones, that other changes leave readings alone, and that a removed battery's go with it
- that a waiting parcel's card appears only if it has a short-trip warning or a last resort
- when a landing or a taking back is accepted, and that taking back removes the record
- what's overdue or flagged, and the refusals of removals and settings
- that edits, the wind and Empty every slot leave the records alone, and that days saved earlier open with the packing times that they had
- that each name fits its area on the map, and its place in the slots and on the timeline
- a slot's dialog's warning that a choice would hold or replace another flight
- all that the page shows and does, including its warning cards, the timeline and the map, refusing a reading that isn't a whole 0 to 100%, asking before Now passes a flight, saving, Undo and two open tabs

## Limits

- Every battery is taken to have a charger. After its first swap, the sample uses three at once, and with fewer its batteries would be called full too soon. That goes for one that has been read too, so one that's still waiting for a charger has to be read again.
- A reading doesn't say when a battery filled. One that's read at 100% is full from the reading's time, even if the board expected that sooner.
- Before the first launch, a battery that hasn't been read is shown with the charge that it will have then.
- The search for an ordinary swap tries some changes to one or two flights, and filling tries one pairing in each slot for a routine parcel. So a routine parcel can be left waiting, or with no swap, when another pairing would do no harm. An urgent one can get a last resort where a harmless swap was missed.
- Rule 3 is stricter than it need be. While an urgent parcel's card offers anything, or it could go while a flight is overdue, even a routine change that would do no harm is withheld. Take its card, give it a flight another way, or place the routine ones by hand. An urgent parcel that can't go at all keeps none waiting.
- Fill empty slots puts a waiting urgent parcel in an empty slot without asking, even if its card would deliver it sooner. So take the cards first.
- An urgent parcel's own card, and a routine parcel's flight, can still count on an overdue aircraft or battery. So can an urgent parcel that arrives sooner that way, or whose spare is taken by another urgent parcel or that one's swap. Nothing warns of it until Launch is refused or the flight is held.
- One urgent parcel's ordinary swap can cost others between them, and its card doesn't say so. With three urgent parcels and two fit batteries, the swap for the third can leave the second two hours later.
- A parcel's *soonest delivery* is the best that it could do with no other flight moved, so a card doesn't name an urgent parcel that could only have gone by a last resort of its own. If a routine flight has the only battery fit for two urgent parcels, each card offers that battery, and neither says that the other then couldn't go.
- There's no warning when a short trip takes one of two strong batteries, and the other is about to leave. If short trips take both, each is called the only one. A waiting parcel is warned of even if it could leave before the short trip.
- At the very edge of a battery's range, a short trip's wear can put a long one out of reach, with no warning and no swap for a routine parcel. The Batteries tab's range leaves out the day's wear, so it can be a little more than the map's.
- "Wear today" counts ready flights that haven't left.
- A new charger power counts for the whole day. Raising it can call a battery full too soon. Lowering it can hold a flight for a charge that was really finished, so that the hold and the map disagree with the timeline.
- A battery that's out of service is taken to be charging, so read it when you put it back.
- Correcting a landing to a time after a reading drops that reading, with no word. And a reading outranks "Charge at first launch", even if that was changed later.
- An overdue flight is drawn as landed at Now on the timeline and the map. A lost aircraft needs a made-up landing, or its launch taken back, before the next day can start.
- A parcel whose flight turned back counts as delivered, and gets no card. Enter it again.
- Changing the slots' times can put a ready flight in the past, without asking.
- The next day is taken to start 24 hours after this one. If you then make its first launch earlier, a battery can be called full, or a parcel packed, too soon. Its question doesn't mention that packing times are cleared.
- A flight leaves at its slot's time, so one that really left late has to be moved to a later slot first. Its arrival stays an estimate, and isn't shown if it had landed by then.
- A packing time can be from three hours before Now to just under 21 hours after it. An earlier one is read as the next day's, so leave it blank for a parcel that's already packed, and bring Now up to date before you type one. To move one by a whole day, clear it, save, and type it again.
- Wear isn't carried to the next day, when the dispatcher enters each battery's health.

A board has up to 60 slots. Wind goes up to 60 km/h, and aircraft fly at 70 km/h or more. With 60 slots, 70 parcels, 15 aircraft and 30 batteries, and many flights held, a change takes seconds, and showing every warning takes far longer. A browser that's killed can lose the last minute's changes.

## Stet's parts

It uses the starter's look, data_table, sortable, undo, icons, dialog, toasts, tabs, menus, tooltips and shortcuts. These were left:

- data_table for the launch slots, which have a fixed order and are dragged, so they're a sortable board
- combobox, since a slot's choices are few, and are compared side by side
- zoomable and panes, since the map scales itself to the farthest clinic, and the page scrolls as one
