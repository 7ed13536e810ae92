# Notes

## Rules that always hold
Rooms and dates:
- No room is ever promised to two meetings at once. One meeting may start just as another ends.
- A meeting is only given a room that's in use and seats everyone. Until it's over, no change to the room's seats or to the time zone can leave it in a room that's too small.
- The usual room is the one that's free on the most dates, of those that fit. Each of its gaps gets the smallest free room that fits, and a date is only left over if there's none. Only "Keep its rooms", in a change, comes before this.
- A plan or a change is saved whole or not at all, exactly as it's on the screen and for the request in the form, however the organizer came back to it. If it has gone stale, nothing is saved, and they're shown the new one.
- Whoever presses Save on a plan or a change, and stays in the app, is told whether it was saved.
- Giving back one date leaves the rest of the series exactly where it was. If that date has got another room since the person was asked, nothing is given back.
- Until its organizer saves a change, a booked date never moves to another room or time, and can only be given back, and a series and its dates keep their time, head count and usual room.
- A change never touches another series or a date before its From, which is tomorrow or later, and never books a date that's given back.
- Nobody books a time that has begun, or gives back one that's over.
- A series or a room is never deleted.
- A search result gives the same date, time and room as its series' page. Searching changes nothing, not even a plan or a change that isn't saved.

People:
- People join only by an office manager's invitation.
- A visitor who isn't signed in sees no rooms, meetings or names.
- An **employee** sees the rooms and who has each one when, plans series of their own, and changes only those.
- An **office manager** also lists the rooms, sets the office's time zone, invites and disables employees, and can give back anyone's dates, as when an organizer has left. They can't book in someone else's name, or change someone else's series.
- An **admin** is an office manager who also gives out roles.
- Nobody gets in by an invitation that rests on someone who couldn't send it now. Until it's accepted, it rests on whoever last sent it or changed its role.
- Only its organizer sees the name of a private series, or of a plan that isn't saved. Nobody else can work it out by searching.
- No tab's title ever has a private name, even for its organizer or for a moment. It has "Private meeting" in its place.

## Other rules
The clock:
- Times are on the office's clock, in steps of 15 minutes, and a meeting ends on the day that it starts. A 10:00 meeting stays at 10:00 when the clocks or the time zone change.
- A meeting in the hour that the clocks skip keeps its room, and is over as soon as they've gone forward.
- A time in the hour that's repeated when summer time ends means its first showing. The app's clock stands still through the second, as at 2:59, so nothing that has begun or is over comes back, and nothing can be booked to start in it.
- The server's own clock is followed, even if it's put back. A meeting that was over is then to come again, even if its room has since been made too small.
- The time zone's box ignores capitals and extra spaces. It offers UTC and GMT, but no zone that's named by an offset, such as Etc/GMT-5 or GMT+0.

Plans and changes:
- A run of dates ends at most 366 days after it starts, and 731 days after today. A change's run starts at its own From, so a series can be renewed year after year. There's no quota on what one person books.
- A large room that's always free wins over a snug one that's taken once. Between rooms that are equally free and equally large, the first by name is chosen.
- Any difference in its plan, or in a date that it replaces, makes a plan or a change stale, even if the old one could still be kept, as when a left-over date could now have a room. A booking that would only alter "Why these rooms?" or the suggested times doesn't.
- A plan with gaps suggests up to three other times, in half hours and within two hours. Today counts among its dates if the later time hasn't begun.
- "Why these rooms?" gives each room's taken dates in words, with their years if the plan crosses a new year. More than six are folded away, and open to a line for each month.

Changes alone:
- "Change" opens with the series' latest request, from tomorrow at the earliest. A date that isn't in the new run is dropped: it leaves the series, and is new if a later change brings it back, even if it had been given back.
- Suggested times and "Why these rooms?" follow the change's plan in counting the series' own rooms as free and leaving out its given-back dates. "Keep its rooms" still applies at a suggested time that's the series' own, so that may have gaps until it's unticked.
- The review shows each date from its From on as unchanged, changed (and from what), new, given back or dropped. A date is changed if its room, time or head count is. Beside Save, it names any date that has a room now and would be left over.

Before a plan or a change is saved:
- A tab keeps one plan, and one change for each series, just as they were left, including a plan's name and "Hide the name". The name is never in the address, or stored on the device. If the request has been edited, Save waits until rooms are found again.
- Saving clears one, and so does "Start over" or "Discard", neither of which can be pressed while a save is on its way. A reload, signing out or someone else's signing in clears them all.
- "Start over" goes back to today, and the Schedule's "Plan from here" starts over from its day. An untouched change opens afresh, and so does a plan that has only an earlier day's first values.
- If a save is stale, is refused or can't reach the server, and its organizer has moved on, a message at the top of every screen says that nothing was saved, and links to that plan or review. Each has its own, which stays until it's dismissed, that screen is opened again or the page is reloaded. Someone who's on that screen when the reply comes gets only its own notice or error.
- If the network leaves it unknown whether a save worked, the organizer is told just that, and to check.

Saved series:
- A series' heading gives its latest request and usual room, and that room is offered first for any of its dates. A date with another weekday, time or head count shows its own, and goes by it. Dates show their years if the series spans several.
- Giving back a date, or accepting its offer, names only the room. If a change has just given that date another time in the same room, it goes ahead at the new time.
- A meeting that's under way can still be given back by itself, though ending its series leaves it.
- When a manager gives back someone's dates, the organizer's first screen says so until those dates are over or booked again. No mail is sent.

"Find a meeting":
- It takes up to 100 characters, and a part of a word is enough. The order of the words doesn't matter, and capitals affect neither what's found nor its order. Any kind of space separates words, and every other character stands for itself, so "cafe" doesn't find "Café".
- For everyone but its organizer, even an admin, a private series is matched and ordered as "Private meeting". They can still find it by its organizer's name.
- Results say how many match in all if that's over 20, and "No room" for a next date that's left over. They take the place of the day until the box is empty or has only spaces, and keep up with other people's changes.
- Back or a reload returns to the same search, and the "Schedule" link opens with none. What's typed may be a private name, so it's never in the address. It's kept for that tab and account alone, and erased by signing out.

Rooms:
- Two rooms' names count as the same if they differ only in capitals, in the kind or number of spaces between words, or in invisible characters.
- A room that's retired keeps its meetings, and only stops being offered.
- Rooms shows the whole of each name and "Location and equipment" at any width, on as many lines as it takes.

People:
- Disabling an account leaves its series booked and searchable, until a manager ends them.
- An invitation can be withdrawn until it's accepted, which ends its link and frees its address.
- Disabling someone, or giving them a role that couldn't send an invitation that rests on them, withdraws it in the same step and for good. Whoever made the change is shown those names and addresses, until they dismiss them.
- It doesn't count as sending an invitation to disable it, enable it or give it the role that it has, or for its invitee to ask for a new link.
- The search on People finds those whose row has each word, or part of one, in its name, address, role or the marks "Invited" and "Disabled", even in a hidden column. It goes by nothing else, and capitals don't matter.

Every screen:
- A series' name that was public when its page was visited stays in that browser's history after it's hidden.
- On a phone, messages stay clear of the navigation at the bottom.
