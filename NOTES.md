# Notes

## Open questions
- **Is an exit's entrance at the same kilometer as the exit?** We take it to be, so a driver who has passed an exit is reached from that exit. Where the on-ramp is well past the off-ramp, a supervisor can list it as a landmark of its own.
- **What counts as seeing the latest clues?** We take it to mean that the patrol has pressed a button with those very clues on its screen. A screen that updates by itself in a moving van isn't enough.
- **What follows a failed search?** We put the request back in the queue, marked for a call back. The search doesn't count as a clue, since a patrol can miss a car.
- **May a patrol hold several requests?** We say no, so that no member is told that help is coming while it's busy elsewhere.

## Rules that must always hold

### Who may see and do what
| Who | Sees | Does |
|-|-|-|
| A newcomer, who has joined and has no role yet | Only their own account | Waits for a supervisor |
| A patrol driver | Highways, requests and their clues. A member's name, phone and plate only while holding their request | Takes a request, reads new clues, records the outcome or hands it back |
| A call taker | Highways, requests and members' details | Opens, corrects and cancels requests, and adds and withdraws clues |
| A supervisor | What a call taker does, and everyone's account | What a call taker does. Also lists highways and landmarks, gives out roles, and takes a request off a patrol |

### Finding the driver
- The shaded stretch is every place on the highway that fits all the clues in the direction of travel, and no other place.
- If no place fits, the clues are shown as a conflict, with no stretch, no entrance and no suggested landmark.
- The named entrance is the last one that joins the driver's side at or before the start of the stretch. A patrol that uses it is never already past the driver.
- The suggested landmark is inside the stretch and on the driver's side, so either answer narrows the stretch, and neither causes a conflict.

### Sending a patrol
- Only one patrol holds a request, and no patrol can take it from another.
- Only the patrol that holds a request can record what came of it.
- A patrol can't report a failed search without having seen the latest clues.
- A closed request never changes, no request is deleted, and a request's log is only added to.
