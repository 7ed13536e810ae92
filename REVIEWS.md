# Reviews

## 2027-01-08, at a3e4e6e

Two bugs, both on the page. I found no double booking, lost booking, leaked private name or panic.

### Bugs
**1. A save that turns out stale says nothing, if the organizer has moved on to another screen.**
- Input: in TICKET.md's office, Ann opens Plan, presses "Find rooms" with its first values, and names the series "Retro". Bo then books Nook for March 8, 10:00 to 11:00. Ann presses Save, and clicks "Schedule" or "Meetings" before the reply comes. In a scene, use `tab.set_network(:late_reply(1500ms), only: "plans/save")`. In Chromium on the built server, half a second of latency was enough.
- Right answer: she's told that nothing was saved. NOTES.md says "If it has gone stale, nothing is saved, and they're shown the new one." With the same clicks, a save that works says "Your series is saved.", and one that can't reach the server says that.
- What it did: the other screen opened with no message, then or 30 seconds later, and no series was saved. She has pressed "Save and book 12 dates", seen no error, and has no room. "Nothing was saved" only shows if she happens to go back to Plan before a reload.
- A change does the same. Ann reviews moving "Design sync" to 1:00 PM, Bo books 6 people for March 16, 13:00 to 14:00, and she presses "Save the change" and then "Schedule". There's no message, and the series is still at 10:30.

**2. On a phone, a long word in the usual room's name is printed over the series' first date.** This one is only cosmetic.
- Input: a room called "Besprechungsraum 2", a series whose usual room it is, and that series' page at 360 pixels wide.
- Right answer: both can be read, as that name can be in the dates below.
- What it did: the end of "Besprechungsraum" and the month of "Jan 14, 2027" are drawn on top of each other. With unbroken names at the limits, of 40 letters for a room and 100 for an organizer, the page became 1,182 pixels wide.

### For the owner to decide
I saw each of these. The first five are as NOTES.md says.
- Someone who's told a private series' name gets "No meetings match." for it, with no hint to try its organizer's (the open question in NOTES.md).
- Mia is asked "Give back Cedar on Tue, Mar 16?" about a 10:30 meeting, and Ann meanwhile moves it to 15:00 in Cedar. Agreeing gives back the 15:00 booking, and the question never names a time.
- An ended series can't be restored through "Change" at its old weekday and dates ("All of those dates are given back"). After a mistaken "End series", each date has to be booked again by itself, or a new series planned.
- There's no quota, so one account could book 4,800 year-long series. If its holder leaves, a manager has to end them one at a time.
- If the server's clock is put back, a meeting that was over comes back in a room that has since shrunk. A search then sent 12 people to a room with 2 seats.
- "ann's" doesn't find "Ann’s 1:1", since every character stands for itself, though phones often type the curly apostrophe. "Équipe" is listed after "Zebra".
- An emptied box leaves `&search=0` in the Schedule's address. Opened in a tab that has searched before, that link to a day shows the tab's first search in place of the day.
- Ended series slow their organizer's first screen. With 60 rooms and 5,000 year-long series, the query for someone who had 200 took 0.06 s, and 4.3 s once those were ended.

### What I tried
- The built server: a visitor, odd addresses and dates, and invitations from too low a role. Eight callers at once made 4,000 random tries at booking, changing, giving back, ending and searching, with each plan's save sent twice. I then looked for clashes, compared searches with the series' pages, and killed and restarted it. It refused to start on a journal that was cut short.
- Search: every part of 26 names with accents, emoji, markup and other scripts, and 5,000 series (0.1 s).
- Chromium: fast typing, Korean composition, typing before the script loads, Back, reloads, phone widths, and other languages and time zones.
- Scenes: double presses, lost and late replies, going offline, renaming in two tabs, and whether a private name outlasts a sign-out or an ended session.
- Not tried: data saved by an earlier release, a real mail relay, and the changes to and from summer time.

## 2027-01-08, at c7097e6

A second review of the same code, of what the first left out. Four bugs, all on the page, and each seen in Chromium on the built server. I found no double booking, lost data or panic. The two bugs above are still open.

### Bugs
**1. A private series' name stays in the tab's history, for the next person who signs in there.** It takes a shared browser.
- Input: Ann saves "Layoffs list" with "Hide the name from everyone else" ticked, opens its page, goes to Rooms and signs out. Bo signs in on that tab.
- Right answer: he can't read that name. NOTES.md says "Only its organizer sees the name of a private series", and a plan's name and a search are kept from the next person on the tab for that reason.
- What it did: the tab's history, which a long press on Back lists, was "Your meetings", "Layoffs list", "Your meetings". I read it by DevTools' `Page.getNavigationHistory`. Saving a private series opens its page, so saving one is enough.

**2. Searching People for a role says that nobody has it.**
- Input: in TICKET.md's office, Mia opens People and types "Office manager" or "Employee" in its Search box.
- Right answer: the rows that show those words, as "admin" finds the admin.
- What it did: "No results". The words "staff" and "member", which are nowhere on the screen, find them. "Invited" also gives "No results" while rows have that mark, though README.md tells whoever upgrades to look through those.

**3. On a computer or a tablet, an employee can't read the end of a room's "Location and equipment".**
- Input: a room whose note is "Second floor, by the kitchen. Screen, whiteboard and a conference phone. Ask reception for the key. No step.", which is within the 120 characters. An employee opens Rooms.
- Right answer: she can read all of it, as she can on a phone. No other screen of hers shows it.
- What it did: at 1,280 pixels it ended at "whiteboard an…", and it's cut at 1,920 too. At 800, a manager saw "Second floor, by t…". Pointing, clicking and tapping brought up no tooltip.

**4. A refused plan's error stays under the next plan, which is valid.**
- Input: at 9:00 on March 1, Ann finds rooms for that day alone, 10:00 to 11:00, names it, and presses Save at 10:01. It's rightly refused. She sets Until to March 31, and presses "Find rooms".
- Right answer: the new plan with no error, as on the Change screen.
- What it did: under "Save and book 4 dates" it still said "Until: It's too late to book any of those dates.", which is false of that plan. That was in a scene. In Chromium, a plan for 15 was refused once Atrium was retired, and its error stayed under a new plan for 8, which then saved.

### For the owner to decide
I saw each of these.
- If the mail relay refuses an invitation's address for good, only the log says so. The invitation succeeds, and People lists it as Invited like any other.
- Disabling an invitee and enabling them again ends their link, and "Get a new link" then sends nothing. They're still listed as Invited, and nothing tells the manager to invite them again.
- As README.md says, an invitation from before senders were recorded outlasts its sender. After an upgrade, one for an admin still let its holder in once the admin who sent it was disabled.
- The time zone's box says "Type a nearby city", but "Boston", "Munich", "Delhi", "Beijing" and "London " with a space after it get "No matches". "GMT+2" offers only Etc/GMT+2, which puts the office two hours behind UTC.

### What I tried
- Upgrades from cb47603, fe0cd5e and fa4577f, each killed with series, given-back dates and open invitations saved. The series came through the same. Going back worked until a change was saved, and was then refused with nothing lost.
- Mail, through a small SMTP server on this machine: 22 odd addresses, refused and stalled ones among good ones, and 150 invitations queued through an outage and a kill. Also the link that `stet run --watch` prints, and an ADMIN_EMAIL that's already someone's.
- Scenes: summer time in Santiago, Havana and Lord Howe, a save during a disk error or five minutes offline, and a date that's dropped while a manager is asked about it.
- Chromium: dates and times by keyboard, typing in Plan before its script loads, a double click on a stale Save, Back with a question open, a session that ends under an open dialog, two managers editing one room, choosing and changing a password, ten tabs, dark mode, and 204 rooms with 166 series on one first screen (under 2 s).
- Not tried: a relay with TLS or a login, other browsers, and backups. `stet release` passed, but its `--verify` and `stet deploy docker` need tools that this machine doesn't have.
