# Drone Launch Slots

A dispatch board for a medical drone base. It pairs each parcel with a launch slot, an aircraft and a battery, and follows each battery's charge, range and wear through the day. It's a page with no server, and keeps the day in the browser. It's written in Stet, whose pages are experimental.

    stet run --watch    # serves it at http://127.0.0.1:8080, with Node 22.15 or later
    stet prove          # proves the claims
    stet test           # runs the tests, some of them in Chromium

## Using it

It opens on a sample morning in which two flights are held. Press **Swap** on each warning and then **Fill empty slots**, and all twelve parcels are ready.

- Enter your own on the **Parcels**, **Batteries** and **Aircraft** tabs. The wind is at the top, and the reserve, cooling time, chargers and slots are behind the gear.
- Click a slot to choose its parcel, aircraft and battery. Each choice shows how it would do before you save.
- Drag a flight's handle to another slot, or back to the waiting list. With the keys, that's Space, Left or Right, and Space again.
- Play or scrub the timeline to see the batteries drain and recharge, and the range on the map shrink while the best one is away.
- Changes are saved at once, and Undo takes them back until the page is reloaded.

## The rules it keeps

1. **A pairing is ready only if its estimated return charge is above the reserve.** Exactly the reserve isn't enough. It also needs a packed parcel, a battery in service, and an aircraft that's in service, free, and within its load and wind limits. Any other flight is *held*. It stays on the ground, so it ties up nothing.
2. **No battery flies again before it has cooled and charged.** Batteries always launch full.
3. **A suggested swap never delays an urgent parcel,** even for another urgent one, and never holds a flight that was ready. A swap for a routine parcel also can't take what the held and waiting urgent parcels need, each alone or all together, or spoil the swap that's offered for one. *Fill empty slots* holds routine parcels to that too. The dispatcher can still move anything by hand.
4. **It warns when a shorter trip takes the only battery fit for a later, longer one,** which means that no other battery is both full and strong enough at that launch. A parcel with no slot is judged at the next empty slot where it's packed and has an aircraft.

## The estimates

A trip takes 30 Wh to launch and land, the aircraft's power for both legs, and 40 W for each kg on the way out. Each leg's time allows for headwind and crosswind, and times and energy are rounded up. A battery holds its energy when new times its health, and loses 1 Wh for each 1,000 Wh or part of that which a flight uses. It charges at a steady rate.

These figures and the sample's are made up. Don't fly a real aircraft by them.

## What's proved, and what's only tested

These are proved for every base and plan. The claims are in site/src/rules, mostly in safety.stet and suggestions.stet.

- A ready flight's estimated energy leaves more than the reserve, and never counts on more than the battery's health allows. Its load and the wind are within its aircraft's limits, and its aircraft and battery are in service.
- Between two ready flights on one battery, there's time to cool it and put back all that the first one used. Between two on one aircraft, there's time to turn it around.
- After a suggested swap, every urgent parcel that had a slot still has one, and neither leaves nor arrives later. Every ready flight is still ready. That's checked on every call, and the proof is that no swap gets past the check.
- No parcel is in two slots.

The rest is only tested:

- the trip estimates, which are compared with trigonometry, and the wear that's taken off during the day
- that a safe flight is called ready, and that a parcel isn't launched before it's packed
- the short-trip warning, and *Fill empty slots*
- that a swap helps, and that it leaves a held or waiting urgent parcel what it needs. The search changes one or two flights, so it can miss a fix that needs more.
- all that the page shows and does, including saving, Undo and two open tabs

## Open questions

The brief doesn't settle these, so each is a decision that the owner may want to change.

- **What's the reserve a share of?** Here, of what that battery holds at its launch. So a worn battery keeps fewer Wh in reserve than a new one.
- **Are chargers scarce?** Here, every battery has one.
- **Does the board track real flights?** It only plans. There's one wind for the whole day, and no slot is marked as gone, so a change or a suggestion can touch any slot. For an order that comes in late, set its "Packed at" time. Wear isn't carried to the next day, when the dispatcher enters each battery's health.

A board has up to 60 slots. Wind goes up to 60 km/h, and aircraft fly at 70 km/h or more.

## Stet's parts

It uses the starter's look, data_table, sortable, undo, icons, dialog, toasts, tabs, menus, tooltips and shortcuts. These were left:

- data_table for the launch slots, which have a fixed order and are dragged, so they're a sortable board
- combobox, since a slot's choices are few, and are compared side by side
- zoomable and panes, since the map scales itself to the farthest clinic, and the page scrolls as one
