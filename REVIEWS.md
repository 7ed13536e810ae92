# Reviews

## 2027-01-08, at a3e4e6e

Two bugs, both on the page. I found no double booking, lost booking, leaked private name or panic.

### Bugs
**1. A save that turns out stale says nothing, if the organizer has moved on to another screen.**
- Input: in TICKET.md's office, Ann opens Plan, presses "Find rooms" with its first values, and names the series "Retro". Bo then books Nook for March 8, 10:00 to 11:00. Ann presses Save, and clicks "Schedule" or "Meetings" before the reply comes. In a scene, use `tab.set_network(:late_reply(1500ms), only: "plans/save")`. In Chromium on the built server, half a second of latency was enough.
- Right answer: she's told that nothing was saved. NOTES.md says "If it has gone stale, nothing is saved, and they're shown the new one." With the same clicks, a save that works says "Your series is saved.", and one that can't reach the server says that.
- What it did: the other screen opened with no message, then or 30 seconds later, and no series was saved. She has pressed "Save and book 12 dates", seen no error, and has no room. "Nothing was saved" only shows if she happens to go back to Plan before a reload.
- A change does the same. Ann reviews moving "Design sync" to 1:00 PM, Bo books 6 people for March 16, 13:00 to 14:00, and she presses "Save the change" and then "Schedule". There's no message, and the series is still at 10:30.

**2. On a phone, a long word in the usual room's name is printed over the series' first date.** This one is only cosmetic.
- Input: a room called "Besprechungsraum 2", a series whose usual room it is, and that series' page at 360 pixels wide.
- Right answer: both can be read, as that name can be in the dates below.
- What it did: the end of "Besprechungsraum" and the month of "Jan 14, 2027" are drawn on top of each other. With unbroken names at the limits, of 40 letters for a room and 100 for an organizer, the page became 1,182 pixels wide.

### For the owner to decide
I saw each of these. The first five are as NOTES.md says.
- Someone who's told a private series' name gets "No meetings match." for it, with no hint to try its organizer's (the open question in NOTES.md).
- Mia is asked "Give back Cedar on Tue, Mar 16?" about a 10:30 meeting, and Ann meanwhile moves it to 15:00 in Cedar. Agreeing gives back the 15:00 booking, and the question never names a time.
- An ended series can't be restored through "Change" at its old weekday and dates ("All of those dates are given back"). After a mistaken "End series", each date has to be booked again by itself, or a new series planned.
- There's no quota, so one account could book 4,800 year-long series. If its holder leaves, a manager has to end them one at a time.
- If the server's clock is put back, a meeting that was over comes back in a room that has since shrunk. A search then sent 12 people to a room with 2 seats.
- "ann's" doesn't find "Ann’s 1:1", since every character stands for itself, though phones often type the curly apostrophe. "Équipe" is listed after "Zebra".
- An emptied box leaves `&search=0` in the Schedule's address. Opened in a tab that has searched before, that link to a day shows the tab's first search in place of the day.
- Ended series slow their organizer's first screen. With 60 rooms and 5,000 year-long series, the query for someone who had 200 took 0.06 s, and 4.3 s once those were ended.

### What I tried
- The built server: a visitor, odd addresses and dates, and invitations from too low a role. Eight callers at once made 4,000 random tries at booking, changing, giving back, ending and searching, with each plan's save sent twice. I then looked for clashes, compared searches with the series' pages, and killed and restarted it. It refused to start on a journal that was cut short.
- Search: every part of 26 names with accents, emoji, markup and other scripts, and 5,000 series (0.1 s).
- Chromium: fast typing, Korean composition, typing before the script loads, Back, reloads, phone widths, and other languages and time zones.
- Scenes: double presses, lost and late replies, going offline, renaming in two tabs, and whether a private name outlasts a sign-out or an ended session.
- Not tried: data saved by an earlier release, a real mail relay, and the changes to and from summer time.
