# A map of the code
keyorder.stet has the public calls, and operations.stet forwards each of the port's operations to the part that it's for. Each part has its own lock, and no call can hold two.

```text
board (the main lock)                         shelf (one for each seat)
├─ schedule: chains, ready turns, pauses      ├─ desk
├─ roster, followers, waits, recalls          │  ├─ hand: the running turn's jobs
├─ desks of the unseated workers              │  └─ tray: the rest of the batch
└─ receipts for batches                       └─ receipts for parcels

                 ──── a worker carries a batch ───>
                 <─── and carries a parcel back ───
```

## An ordinary job's way through
1. `submit` gives the job to the **board** (board.stet), whose **schedule** (schedule.stet) puts it in the **chain** of each of its keys (chains.stet). On reaching every head, it becomes part of a ready **turn** (turns.stet).
2. A worker (worker.stet) is enrolled in the **roster** (roster.stet), and gets one of 32 **seats**. Each seat has a **shelf** (shelf.stet), where the worker has its **desk** (desk.stet).
3. The board deals the worker a **batch** of turns, which it carries to its desk. The desk lends it one job at a time, so a stop costs just that one. The turns that haven't begun, and the keys of those that have finished, lie in the desk's **tray** (tray.stet), where other workers can take them.
4. The worker packs a **parcel** with a **report** of what became of its batch, and with anything that it takes from other trays. It hands that in at the board, and is given its next **order**. That's an **exchange**, and all that a worker does from one to the next is a **trip**.
5. Whichever place a batch or a parcel leaves keeps a **receipt** (receipts.stet) until it has arrived. If the worker is stopped on the way, another **dismisses** it, and the receipt says which keys to free and how many jobs were lost.

## The other ways
- A worker with no seat has its desk at the board, and carries nothing (unseated.stet). An executor without batches has no seats.
- A followed job is never in a batch. It stays in followed.stet, from which the board lends it to a worker, and followers.stet keeps its fate.
- An urgent job is a followed job with a line of its own. recalls.stet decides when the workers must leave their batches for one, and rounds.stet when the ordinary jobs get a go.

## The proofs
proved.stet runs the real schedule and desks through any order of actions, and states the rules. ledger.stet, tokens.stet, progress.stet and the folders named proofs exist only for that.

## The tests
A module's own tests are beside it. Those in tests/ try the whole executor in simulation, and the scripts in test/ try it on real threads. The helpers that they share are in tests/support/.
