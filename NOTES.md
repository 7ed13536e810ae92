# Notes

## Rules that always hold
Rooms and dates:
- No room is ever promised to two meetings at once. One meeting may start just as another ends.
- A meeting is only given a room that's in use and seats everyone, and a room's seats can't be lowered below what a meeting that's still to come needs. Nor can the time zone be changed to one that would bring back a meeting whose room is now too small, until that meeting is over there too or the seats are added back.
- The usual room is the one that's free on the most dates, of those that fit. Each of its gaps gets the smallest free room that fits, and a date is only left over if there's none. Only "Keep its rooms", in a change, comes before this.
- What's saved is exactly the plan on the screen, for the request in the form, however the organizer came back to it. If it has gone stale, nothing is saved, and they're shown the new one.
- Whoever presses Save on a plan or a change, and stays in the app, is told whether it was saved.
- Giving back one date leaves the rest of the series exactly where it was. If that date has got another room since the person was asked, nothing is given back.
- Unless its organizer saves a change, a booked date never moves to another room or time, and can only be given back, and a series and its dates keep their time, head count and usual room. A series is never deleted.
- A change is saved whole, exactly as it was reviewed, or not at all. The series holds its old rooms until then.
- A change never touches another series or a date before its From, which is tomorrow or later, and never books a date that's given back.
- Nobody books a time that has begun, or gives back one that's over.
- A search result gives the same date, time and room as its series' page.
- Searching changes nothing that's saved, and doesn't disturb an unsaved plan or change.

People:
- People join only by an office manager's invitation.
- A visitor who isn't signed in sees no rooms, meetings or names.
- An **employee** sees the rooms and who has each one when, plans series of their own, and changes only those.
- An **office manager** also lists the rooms, sets the office's time zone, invites and disables employees, and can give back anyone's dates, as when an organizer has left. They can't book in someone else's name, or change someone else's series.
- An **admin** is an office manager who also gives out roles.
- Nobody gets in by an invitation that rests on someone who couldn't send it now. Until it's accepted, it rests on whoever last sent it or changed its role.
- Only its organizer sees the name of a private series, or of a plan that isn't saved. Nobody else can work it out by searching.
- No tab's title ever has a private name, even for its organizer or for a moment. It has "Private meeting" in its place.

## Other rules
- Times are on the office's clock, in steps of 15 minutes, and a meeting ends on the day that it starts. A 10:00 meeting stays at 10:00 when the clocks or the time zone change. One in the hour that the clocks skip keeps its room, and is over as soon as they've gone forward. The zone is UTC until a manager sets it.
- The time zone's box ignores capitals, and spaces before, after or doubled between words. It doesn't offer the zones that are named by an offset, such as Etc/GMT-5 or GMT+0, but it does offer UTC and GMT. An office that has saved an offset keeps it until a manager picks another zone.
- A time in the hour that's repeated when summer time ends means its first showing. The app's clock stands still through the second, as at 2:59, so nothing that has begun or is over comes back, and nothing can be booked to start in it.
- The server's own clock is followed, even if it's put back. A meeting that was over is then to come again, even if its room has since been made too small.
- A run of dates ends at most 366 days after it starts, and 731 days after today. A change's run starts at its own From, so a series can be renewed year after year. Its dates that have already begun are left out of the plan.
- There's no quota on what one person books, and series are kept for good.
- Of two rooms that are free equally often, the smaller becomes the usual one. A large room that's always free still wins over a snug one that's taken once. Between rooms that are otherwise equal, the first by name is chosen.
- Any difference makes a plan stale: it's stale whenever the same request would now get a different plan, even if the old one could still be kept, as when a left-over date could now have a room.
- If a save is stale, is refused or can't reach the server, and its organizer has moved on, a message at the top of every screen says that nothing was saved, and links to that plan or review. Each has its own, which stays until it's dismissed, that screen is opened again or the page is reloaded. Someone who's on that screen when the reply comes gets only its own notice or error.
- If the network leaves it unknown whether a save worked, the organizer is told just that, and to check.
- A plan that has no room on any date can't be saved.
- "Why these rooms?" gives each room's taken dates in words, with their years if the plan crosses a new year. More than six are folded away, and open to a line for each month.
- Coming back to Plan in the same tab shows the request, the plan, the name and "Hide the name" as they were left, until the page is reloaded. If the request has changed since the plan was made, Save waits for a new one. The name is never in the address, or stored on the device.
- All of that is cleared by saving, by signing out, by someone else's signing in, and by "Start over", which goes back to today and can't be pressed while a save is on its way. The Schedule's "Plan from here" starts over from its day. A form that has only an earlier day's first values, and no plan, opens with today's.
- Left-over dates are saved with their series. When a room comes free for one, or for a date that was given back, the organizer is offered it: the usual room, or else the smallest that fits. Nothing is booked until they accept.
- "Change" opens with the series' latest request, from tomorrow at the earliest. The new run replaces every date from its From on. One that isn't in the run is dropped: it leaves the series, and is new if a later change brings it back, even if it had been given back.
- A change is planned as if the rooms of the dates that it replaces were free, in suggested times and "Why these rooms?" too. If a suggested time is the series' own, "Keep its rooms" still applies at it, so it may have gaps until that's unticked.
- A given-back date in the new run stays given back, by the same person, and takes the new time and head count for later offers. It doesn't count toward the usual room, suggested times or "Why these rooms?". A run that has only such dates can't be saved.
- While "Keep its rooms" is ticked, a date keeps its room if its own start and end don't change, and the usual room stays if the weekday, start and end are those of the latest request. Otherwise the usual room wins over any that's free equally often, even a smaller one. None of this applies to a room that's retired or too small.
- A change's review shows each date from its From on as unchanged, changed (and from what), new, given back or dropped. A date is changed if its room, time or head count is. Beside Save, it names any date that has a room now and would be left over.
- A change is stale if its plan would now differ, or any date that it replaces does. As with a plan, a booking that would only alter "Why these rooms?" or the suggested times doesn't make it stale.
- Each series has its own unsaved change, apart from the unsaved plan. Like that, it outlasts other screens until the page is reloaded, and "Change" goes back to it. Saving or "Discard" clears it, and Discard can't be pressed while a save is on its way. One that's untouched opens afresh.
- Giving back a date, or accepting its offer, names only the room. If a change has just given that date another time in the same room, it goes ahead at the new time.
- A series' heading gives its latest request and usual room, and that room is offered first for any of its dates. On its page, a date with another weekday, time or head count shows its own, and dates show their years if the series spans several. Everything else goes by each date's own time and head count.
- "Find a meeting", on the Schedule, takes up to 100 characters and searches the whole office. A series matches if each word, or part of one, is in its name or its organizer's. Capitals and the order of the words don't matter. Any kind of space separates words, and every other character stands for itself, so "cafe" doesn't find "Café".
- For everyone but its organizer, even an admin, a private series is matched, ordered and shown as "Private meeting". They can still find it by its organizer's name.
- A result gives its series' next date, which is the first that's neither over nor given back, with that date's own time and its room or "No room". A series with no such date isn't listed, and one whose organizer is disabled is.
- Results are in order of name, whatever the capitals, and then of next date and start. The first 20 are shown, with how many match in all if there are more. They take the place of the day until the box is empty or has only spaces, and keep up with other people's changes.
- Back or a reload returns to the same search, and the "Schedule" link opens with none. What's typed may be a private name, so it's never in the address. It's kept for that tab and account alone, and erased by signing out.
- On a phone, messages stay clear of the navigation at the bottom.
- No two rooms have the same name, whatever its capitals, the kind or number of spaces between its words, or its invisible characters. If two such names are already stored, neither room can be edited without renaming one.
- Rooms shows the whole of each name and "Location and equipment" at any width, on as many lines as it takes.
- A room is retired, and never deleted. Its meetings keep it, and it only stops being offered.
- Ending a series gives back every date that hasn't begun, left-over ones too. A meeting that's under way keeps its room, unless it's given back by itself.
- A plan with gaps suggests up to three other times, in half hours and within two hours, at which one room is free on every date. That includes today, if the later time hasn't begun.
- When a manager gives back someone's dates, the organizer's first screen says so until those dates are over or booked again. No mail is sent.
- Disabling an account leaves its series booked, until a manager ends them.
- The search on People finds those whose row shows each word, or part of one, in its name, address, role or the marks "Invited" and "Disabled". It goes by nothing else, and capitals don't matter. Hiding a column doesn't change what it finds.
- An invitation can be withdrawn until it's accepted, which ends its link and frees its address.
- Disabling someone, or giving them a role that couldn't send an invitation that rests on them, withdraws it in the same step and for good. Whoever made the change is shown those names and addresses, until they dismiss them. Accepted accounts are untouched.
- An invitation keeps resting on the same person if it's disabled, enabled or given the role that it has, or if its invitee asks for a new link.
