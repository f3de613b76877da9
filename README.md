# Drone Launch Slots

This page helps the dispatcher at a medical drone base plan and run the day's flights. You give each parcel a launch slot, an aircraft and a battery. The page tells you whether that flight would come home with charge to spare, and when its battery could fly again. If something holds a flight on the ground, it says why and looks for a swap, with urgent parcels first.

It has no server, and keeps your day in the browser. **Its energy figures and its sample are made up, so don't fly a real aircraft by them.**

To get going, read the next two sections. Before you rely on the page, read [the limits that could put a flight at risk](#what-could-put-a-flight-at-risk). The rest is for looking things up.

## Start it

You need Stet, whose pages are experimental, and Node 22.15 or later. Run this in the project's folder, and open http://127.0.0.1:8080.

    stet run --watch

## Plan a morning

The page opens on a sample morning, in which 7 of 12 parcels are ready. If it shows another day, choose **Load the sample morning…** from the **…** menu, which replaces that day.

1. Look at the top card under **Needs attention**. The urgent flight to Kibogora is held, because its battery, B2, would come home with 9.7%, and has to stay above 20%. A short trip to Gitwe has the only battery that's fit for it.
2. Press **Swap** on that card. Gitwe takes B6, and Kibogora takes B1.
3. Kibilizi's card now offers a swap too. Press **Swap**, and it takes B2.
4. Press **Fill empty slots**. The three waiting parcels get flights, and 12 of 12 are ready.
5. Press **Launch** in the 07:00 slot. Nyanza is flying, and is due back at 07:38 with 52.9%.
6. Launch Gitwe and then Kibuye. **Now**, which is the board's clock, moves on to 07:30.
7. Press **Land** on Nyanza's flight, enter 07:40 and 50, and press **Save**. Now is 07:40, and its battery will be full again at 08:20, where the estimate was 08:17.

For your own morning, enter what you have on the **Parcels**, **Batteries** and **Aircraft** tabs. The wind is at the top, and the reserve, cooling time, chargers and slots are behind the gear.

- Click a slot to choose its parcel, aircraft and battery. Each choice shows how it would do before you save.
- Drag a flight's handle to another slot, or back to the waiting list. With the keys, press Space, then Left or Right, and then Space again.
- Press **Set** to move Now, which doesn't follow the computer's clock.
- Press **Enter** on the **Batteries** tab to record the charge that you've read off a battery.
- Play or scrub the timeline to see the batteries drain and recharge, and the range on the map shrink while the best one is away.
- Press **Undo** to take back any change, or **Take back** to undo a launch or a landing.
- When the day is over, choose **Start the next day…** from the **…** menu.

## The words it uses

- A flight that hasn't left is *ready* if it can go as planned, and otherwise it's *held*. A parcel with no slot is *waiting*.
- An urgent parcel is *stranded* while it's held or waiting.
- An *opening* is a slot, an aircraft and a battery that would make a parcel ready with no other flight moved or held. The slot is an empty one, or the parcel's own.
- A parcel's *soonest delivery* is the earliest arrival that any opening would give it.
- The *line-up* is the plan that you'd get if the stranded parcels each took an opening in turn, as rule 6 says. It shows what they need between them.
- An *ordinary swap* changes the slot, aircraft or battery of one or two flights, to help a parcel without delaying an urgent one.
- A *routine change* is a routine parcel's swap, or a routine parcel that Fill empty slots adds.
- A *way* is a slot, an aircraft and a battery that would make a stranded parcel ready with no routine flight on the board. It can't change another urgent flight or hold a ready urgent one, and launched flights stay put.
- A *last resort* takes such a way for an urgent parcel that has no ordinary swap. It may make that parcel late, send routine flights back to waiting, or take what another urgent parcel needs.
- A launched flight is *overdue* once Now is after its estimated landing, and no landing is recorded.
- A *reading* is the charge that you read off a battery.

## What's proved, and what's only tested

The numbers here are those of [the rules](#the-rules). A proof holds for every base and plan, unless the code panics. It's about the board's figures, and not about what the page draws. All the proofs take it as given that the trip estimates are right, that each battery charges as soon as it has cooled, and that a parcel is packed at the minute that was saved for it.

- **Ready flights (1, 2).** It's proved that a flight is ready exactly when it keeps these rules, and that no parcel is in two slots. The reasons that are given for a hold, the return charge that's shown and the trip estimates are only tested.
- **Ordinary swaps and routine changes (3).** Each is checked on every call, and it's proved that only one that keeps the rule is offered. These parts are only tested:
  - The swap drops no held routine parcel from the board, and eases a waiting parcel's warning.
  - Taking the cards in turn comes to an end, and no routine change delays the arrivals that it leads to.
  - An urgent flight is left a way to do without what's overdue.
  - A swap is found at all, and the right one is chosen.
- **Short trips (4).** It's proved that each warning is true, and that none is missed while the short trip's battery is still away, cooling or charging.
- **Last resorts (5).** It's proved that a stranded parcel is offered something whenever it has a way that would help, that a last resort makes it ready, and that no way is more prompt. What one does to the other flights is checked on every call. The choice among ways that are as prompt is only tested, as is giving no card to a waiting parcel that needs none.
- **The cost to urgent parcels (5, 12).** It's proved that the list for a card or a slot's dialog has exactly the right parcels and times.
- **Filling (6).** It's proved that it adds only ready flights and changes no other, that urgent parcels go first and are passed over only if they have no opening, and that the opening found for one is the best. That each gets its opening in turn, in filling and in the line-up, is only tested. So is whether a routine parcel is placed, and where.
- **Now (7).** It's proved that no swap, last resort, filling, dialog or drag fills a slot that's past or launched. So are the refusal of a new Now, and the meaning of a typed time.
- **Launches and landings (8).** It's proved exactly when a launch is accepted, and that its battery and aircraft have then had their time by the recorded figures. It's also proved that its figures are kept, that no other flight's record changes, and that a landing can't be taken back from under a later launch. That a launch still has its parts and its slot is checked on every change, and when a day is opened. When a landing or a taking back is accepted, that taking back removes the record, what's overdue or flagged, and what edits may do to a launched flight are only tested.
- **The next day (9).** It's proved when it can start, that it removes just the launched parcels and the readings, that nothing busy stays in service, and that no parcel is packed too soon. That the rest stay in service is only tested.
- **Readings (10).** It's proved when one is accepted, that it changes no other record, and when the battery is then full. That earlier readings are kept, that other changes leave them alone, and that they go with a removed battery are only tested.
- **Packing times (11).** The meaning of a typed time is proved. Its meaning in an old save is only tested.
- **The page (12 to 14).** It's proved that the areas for the map's labels don't overlap. All else that the page shows and does is only tested, including its cards, its forms, its questions, the fit of names, saving, Undo and two open tabs.

## The rules

1. **A pairing is ready only if its estimated return charge is above the reserve.** Exactly the reserve isn't enough. The reserve is a share of what the battery holds at that launch, after the day's wear, so a worn one keeps fewer Wh.
   - It also needs a packed parcel that hasn't left, a slot that isn't past or launched, and a battery that's in service. Its aircraft has to be in service, turned around, and within its load and wind limits.
   - A held flight stays on the ground, so it ties up nothing. No parcel is in two slots.
   - A trip takes 30 Wh to launch and land, the aircraft's power for both legs, and 40 W for each kg on the way out. Each leg's time allows for headwind and crosswind. Times and energy are rounded up.
   - A battery holds its energy when new times its health. It loses 1 Wh for each 1,000 Wh, or part of that, which a flight uses.
2. **No battery flies again before it has cooled and charged.** Batteries charge at a steady rate, and always launch full. One that hasn't been read today goes by its charge at first launch and its flights. A flight that's in the air is taken to land when it's due, or at Now if it's overdue.
3. **A suggested swap never delays an urgent parcel for a routine one.**
   - An ordinary swap makes a held parcel ready, or eases a waiting one's short-trip warning and lets it be delivered sooner. Each of its steps changes something.
   - Every parcel keeps a slot if it had one, and stays ready if it was. No urgent flight leaves or arrives later, and no stranded parcel's soonest delivery gets later.
   - If the swap is for a routine parcel, or gives one a new flight, no stranded parcel arrives later in the line-up either. Otherwise urgent parcels' swaps may compete with each other.
   - No routine change delays a soonest delivery, the line-up, what an urgent parcel's card offers, or any arrival that taking the top urgent card each time would lead to.
   - So there's no routine change while an urgent parcel's card offers anything, and the page names that parcel. Nor is there one that would bring up such an offer, unless no stranded parcel had an opening anyway.
   - Nobody knows when an overdue flight will land, so no routine change hands its aircraft or battery to an urgent flight. An urgent flight that has one, and could arrive as soon without, is left a way to do so. While a flight is overdue, routine parcels also wait for any stranded one that has an opening.
4. **The page warns when a shorter trip takes the only battery fit for a later, longer one.** That means that no other battery is both full and strong enough at that launch, and one that's full counts even if a later flight has booked it. A waiting parcel is judged at the next empty slot where it's packed and has an aircraft. The warning stays once the short trip has left.
5. **A stranded parcel with no ordinary swap is offered a last resort, if it has a way to fly.** One that works with the routine flights left in place counts too.
   - A waiting parcel's way has to beat its soonest delivery, if it has one.
   - A held parcel leaves and arrives no later than planned if it can. Otherwise the parcel arrives as soon as it can.
   - Among ways that are as prompt, the best makes no other stranded parcel's soonest delivery worse. After that, a held parcel takes one that sends nothing back, then the one that changes least of its slot, aircraft and battery, and then the first to arrive. A waiting parcel takes the one with the fewest flights in its way.
   - Routine flights that are in the way, or would turn held, go back to waiting. None goes back that could have stayed, and the rest don't move.
   - That can release a held routine flight. It goes back too if it would hold a ready one, or if the stranded parcels would do worse than before and better without it, by their soonest deliveries or the line-up.
   - The card lists every step, gives the new arrival if it's later or the parcel was waiting, and names the cost as rule 12 does. One Undo takes it all back.
6. **Fill empty slots gives each urgent parcel the opening that arrives first.** A tie goes to the one with least of an overdue flight's aircraft and battery, and then to the earlier slot.
   - Urgent parcels choose before routine ones, and the farthest chooses first. "Could arrive by" is what one would get if it chose now.
   - Filling adds only ready flights, and leaves every other as it was.
   - The line-up places the waiting urgent parcels in the same way, and then the held ones, each of which keeps its slot if it can arrive on time from there. No other order is protected.
7. **Nothing is put in a past slot,** which is one before Now. No swap, warning or estimate counts on one. A flight that's still there is held, as having missed its slot, and can't trade places with another.
   - Now is the first launch until it's moved. It can be set to any time that isn't before a recorded launch or landing, and recording a later one advances it.
   - A typed Now or landing time means the one nearest to Now, and the later on a tie.
   - Before Now passes ready flights, the board names them and asks.
8. **A launched flight keeps the slot, pairing, times and energy that it left with,** and is never held. Only a ready flight can be launched, at its slot's time, and not while its aircraft or battery has a flight with no recorded landing.
   - Its parcel, aircraft and battery can be edited, and the wind changed or every slot emptied, without changing its record. Neither its parts nor its slot can be removed, and the slots' times can't change.
   - A landing is after the launch. The energy used is the missing share of what the battery held at launch, rounded up. The flight is flagged if the charge left is at or below the reserve.
   - Turnaround, cooling, charging and wear follow the real figures. They happen at the base, so they go by its settings as they are now.
   - A launch or a landing can be taken back, even after a reload, until its aircraft or battery has launched again. Now stays put, so the flight may then be overdue, or have missed its slot.
9. **Start the next day removes only the parcels that were launched.** It empties the slots, clears the readings, starts Now afresh and takes the batteries to be full.
   - A battery or aircraft that a launched flight or a reading leaves busy at the new first launch starts out of service, until you put it back.
   - Each packing time is cleared, unless it's after that first launch.
   - It's refused while a flight is in the air, and so is loading the sample.
10. **A battery's latest reading counts in place of what the board expected, until the battery next launches.** It's a whole 0 to 100%, and is recorded at Now. What's left to charge is the missing share of what the battery holds, rounded up.
    - A reading doesn't shorten cooling. The battery starts to charge once it has cooled, and isn't ready before then even at 100%.
    - It can hold or release a flight that hasn't left. It changes no other record, and no wear from launched flights. A removed battery's readings go with it.
    - A battery that's in the air can't be read. If a landing is taken back, a reading since then counts again only once the landing is recorded at or before its time. If a launch is taken back, the reading before it counts again.
    - Now can be set back before a reading, which still counts, so that battery can't leave before the reading's time. A new reading replaces any from its own time on, and keeps the earlier ones.
    - The tab shows a reading while it counts. A launched flight's "full again" keeps to the last reading before its battery left again. Before a reading's time, the timeline and the map show what the board then expected.
11. **A typed "Packed at" time means the first such time that's no earlier than three hours before Now.** The form shows which that is, and it keeps that meaning until you type another. An older saved day has only a time of day, and there one that's more than 12 hours before the first launch means after midnight.
12. **You can change by hand any flight that hasn't left, and are told the cost.** A slot's dialog warns of a flight that your choice would hold or replace. It also names each other urgent parcel whose soonest delivery would be later or impossible, among those that are stranded both before and after. You can still save. Two aircraft, or two batteries, can't have the same name.
13. **Each change is saved at once, and never over another tab's.** Undo works until the page is reloaded, or another tab saves.
    - A form is refused once another tab has changed what it would replace. So is a slot's dialog, once its slot has changed or its parcel has been put elsewhere.
    - A question that would move Now is refused once Now has moved, and one that would replace the day is refused once anything has changed.
14. **The board shows what needs you first.** Each held parcel has a card, and so does a waiting one that has a short-trip warning or a last resort. Urgent ones are first, and three show until you ask for more.
    - The timeline and the map go to Now whenever it or a reading changes, and when a day opens whose Now has been moved. Playing or scrubbing them doesn't move Now. With many batteries, the timeline scrolls.
    - The map's labels don't overlap, so on a crowded map you point at a dot for its clinic.
    - In a window 1,280 px wide or more, names of up to 16 characters show whole in the slots and at the head of each lane, and long ones give each flight two rows. Point at a name that's still shortened to see it whole.

## Limits

### What could put a flight at risk

In each of these, the board can make things look safer than they are.

- Every battery is taken to have a charger. After its first swap, the sample uses three at once, and with fewer its batteries would be called full too soon. Read a battery again if it's still waiting for a charger.
- A battery that's out of service is taken to be charging, so read it when you put it back.
- A new charger power counts for the whole day, so raising it can call a battery full too soon.
- Correcting a landing to a time after a reading drops that reading, with no word.
- A reading outranks "Charge at first launch", even if you changed that later.
- The next day is taken to start 24 hours after this one. If you then make its first launch earlier, a battery can be called full, or a parcel packed, too soon.
- Wear isn't carried to the next day, so enter each battery's health each morning.
- The range on the Batteries tab leaves out the day's wear, so it can be a little more than the map's.
- An overdue flight is drawn as landed at Now on the timeline and the map, though it may still be in the air.

### What could delay an urgent parcel

- Fill empty slots gives a waiting urgent parcel an empty slot without asking, even if its card would deliver it sooner. So take the cards first.
- An urgent parcel's own card, and a routine parcel's flight, can still count on an overdue aircraft or battery. So can an urgent parcel that arrives sooner that way, or whose spare is taken by another urgent parcel or that one's swap. Nothing warns of it until Launch is refused or the flight is held.
- One urgent parcel's ordinary swap can cost others between them, and its card doesn't say so. With three urgent parcels and two fit batteries, the swap for the third can leave the second two hours later.
- A card doesn't name an urgent parcel that could only have gone by a last resort of its own. If a routine flight has the only battery fit for two urgent parcels, each card offers that battery, and neither says that the other then couldn't go.
- A parcel whose flight turned back counts as delivered, and gets no card. Enter it again.
- Changing the slots' times can put a ready flight in the past, without asking.

### Swaps and warnings

- The search for an ordinary swap tries only some changes, and filling tries one pairing in each slot for a routine parcel. So a routine parcel can be left waiting, or with no swap, when another pairing would do no harm. An urgent one can get a last resort where an ordinary swap was missed.
- A routine parcel can say "Could arrive by" and still be left waiting, if its flight would bring up an offer for an urgent one.
- Rule 3 withholds even a routine change that would do no harm. Take the urgent parcel's card, give it a flight another way, or place the routine ones by hand. An urgent parcel that can't go at all keeps none waiting.
- There's no warning when a short trip takes one of two strong batteries, and the other is about to leave. If short trips take both, each is called the only one. A waiting parcel is warned of even if it could leave before the short trip.
- At the very edge of a battery's range, a short trip's wear can put a long one out of reach, with no warning and no swap for a routine parcel.

### Batteries

- Lowering the charger power can hold a flight for a charge that was really finished. The hold and the map then disagree with the timeline.
- A reading doesn't say when a battery filled. One that's read at 100% is full from the reading's time, even if the board expected that sooner.
- Before the first launch, a battery that hasn't been read is shown with the charge that it will have then.
- "Wear today" counts ready flights that haven't left, so a reading that holds or releases one changes it.

### Times and records

- A flight leaves at its slot's time, so move one that really left late to a later slot first. Its arrival stays an estimate, and isn't shown if it had landed by then.
- A lost aircraft needs a made-up landing, or its launch taken back, before the next day can start.
- A packing time more than three hours before Now is read as the next day's. So leave it blank for a parcel that's already packed, and bring Now up to date before you type one. To move one by a whole day, clear it, save, and type it again.
- The question that starts the next day doesn't mention that packing times are cleared.
- A browser that's killed can lose the last minute's changes.

### Size and speed

- A board has up to 60 slots. Wind goes up to 60 km/h, and aircraft fly at 70 km/h or more.
- With 60 slots, 70 parcels, 15 aircraft and 30 batteries, and many flights held, a change takes seconds, and showing every card can take a minute or more.

## For the programmer

    stet prove    # proves the claims
    stet test     # runs the tests, some of them in Chromium

The rules and their claims are in site/src/rules, and the page is in site/src/views.

| For | Start at |
|-|-|
| whether a flight is ready | rules/forecast.stet |
| what a battery holds, and when it's full | rules/charging.stet |
| what a card offers | rules/offers.stet |
| which checks protect urgent parcels | rules/protection.stet |
| what can be done to a day, and how it's saved | rules/day/ |
| adding a dialog or a question | views/other_tab.stet |
| writing a test | rules/examples.tests, views/days.tests and views/steps.tests |

The claims are written in the terms of readiness.stet, safety.stet, harm.stet, yielding.stet, ways.stet and short_trips.stet, none of which runs. Those, and the slow models in trials.tests and day/models.tests, look like the code on purpose. Don't merge them with it, or one slip would change both.

The page uses the starter's look, and Stet's data_table, sortable, undo, icons, dialog, toasts, tabs, menus, tooltips and shortcuts. It leaves these parts:

- The launch slots have a fixed order and are dragged, so they're a sortable board and not a data_table.
- A slot's choices are few, and are compared side by side, so they need no combobox.
- The map scales itself to the farthest clinic, and the page scrolls as one, so there's no zoomable and there are no panes.
