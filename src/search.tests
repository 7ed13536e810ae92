// The scenes start on Monday, March 1, at 9:00.
import calls { Edit }
import server/scenarios { TestClient, anonymous, move_clock }
import ../share/heading { Heading, Title }
import ../share/slots { day, hours }
import ./changes
import ./helpers/bookings { asking, book, giving_back, once }
import ./helpers/offices { Office, varied_office }
import ./main { play }
import ./office

with scenarios

fn titles(viewer: TestClient, typed: SearchText) -> List<Text> {
  viewer.send(Server.search.find(typed)).listed.map(it => it.title)
}

// As in "2027-03-02 10:30-11:30 Cedar".
fn next_dates(viewer: TestClient, typed: SearchText) -> List<Text> {
  viewer.send(Server.search.find(typed)).listed.map(it => {
    times = [it.slot.start, it.slot.end].map(minute => "{minute / 60}:{(minute % 60).zero_pad(2)}")
    "{it.date} {times.join("-")} {if it.standing is :booked(room) { room.name } else { "-" }}"
  })
}

test "every word has to be in the name or the organizer's, and stands for itself" {
  play(() => {
    bo = varied_office().bo
    expect titles(bo, "DESIGN") == ["design review", "Design sync"]
    expect titles(bo, "ann") == ["Annual planning", "Design sync"]
    for typed in ["sync lee", "  lee   des ", "sync\u{A0}lee", "SYNC sync"] {
      expect titles(bo, SearchText(typed)) == ["Design sync"]
    }

    for typed in ["design park", "d*", ".", "%", "\\", "syncann", "cedar", "example"] {
      expect titles(bo, SearchText(typed)).is_empty()
    }

    _ = book(bo, "Café Q&A (v1.2)", once("2027-03-03", hours(9, 10)))
    _ = book(bo, "Οδός Straße", once("2027-03-03", hours(9, 10)))
    for typed in [".", "CAFÉ", "cafe\u{301}", "(v1 q&a"] {
      expect titles(bo, SearchText(typed)) == ["Café Q&A (v1.2)"]
    }

    expect titles(bo, "cafe").is_empty() and titles(bo, "ΟΔΌΣ STRASSE") == ["Οδός Straße"]
  })
}

test "a visitor can't search, and nobody can with over 100 characters" {
  play(() => {
    bo = varied_office().bo
    expect anonymous().send(Server.search.find("sync")) fails e and e.kind is :signed_out
    expect titles(bo, SearchText("é".repeat(100))).is_empty()
    expect SearchText.of("e".repeat(101)) is none
  })
}

test "a date is the next one until it's over" {
  play(() => {
    ann = varied_office().ann
    move_clock(5h + 30m)
    expect next_dates(ann, "review") == ["2027-03-01 14:00-15:00 Nook"]
    move_clock(30m)
    expect next_dates(ann, "review") == ["2027-03-08 14:00-15:00 Nook"]
    move_clock(3 * 24h + 20h + 59m)
    expect next_dates(ann, "annual") == ["2027-03-05 9:00-12:00 Atrium"]
    move_clock(1m)
    expect next_dates(ann, "annual").is_empty()
  })
}

test "a date is over by the office's clock" {
  play(() => {
    scene = varied_office()
    _ = scene.mia.send(Server.office.set_time_zone(Edit<Text?>.of(none, "Asia/Tokyo")))
    expect next_dates(scene.ann, "review") == ["2027-03-08 14:00-15:00 Nook"]
  })
}

test "a changed series goes by its new name, and by each date's own time" {
  play(() => {
    Office { ann, sync, .. } = varied_office()
    change = asking(slot: hours(11, 12), from: "2027-03-16")
    review = ann.send(Server.changes.preview(sync, change)).review
    expect ann.send(Server.changes.save(sync, change, review)) is :saved
    heading = ann.send(Server.series.one(sync)).heading
    _ = ann.send(Server.series.rename(sync, Edit.of(heading, Heading {
      ..heading,
      title: "Critique",
    })))

    expect titles(ann, "sync").is_empty()
    expect next_dates(ann, "crit") == ["2027-03-02 10:30-11:30 Cedar"]
    move_clock(8 * 24h + 2h + 30m)
    expect next_dates(ann, "crit") == ["2027-03-16 11:00-12:00 Cedar"]
  })
}

test "series of one name are in order of next date, and then of start" {
  play(() => {
    Office { ann, mia, .. } = varied_office()
    _ = book(ann, "budget", once("2027-03-04", hours(16, 17)))
    _ = book(mia, "BUDGET", once("2027-03-09", hours(8, 9)))
    expect titles(ann, "budget") == ["budget", "BUDGET", "Budget"]
  })
}

test "only the first 20 are listed, and only those with a next date are counted" {
  play(() => {
    ann = varied_office().ann
    ids = List.filled_by(25, i => {
      book(
        ann,
        Title("Lab {(25 - i).zero_pad(2)}"),
        once("2027-03-03", Slot { start: i * 15, end: i * 15 + 15 }),
      )
    })

    expect titles(ann, "lab") == List.filled_by(20, i => "Lab {(i + 1).zero_pad(2)}")
    expect ann.send(Server.search.find("lab")).total == 25
    ann.send(giving_back(ann, ids[24], day("2027-03-03")))
    expect titles(ann, "lab") == List.filled_by(20, i => "Lab {(i + 2).zero_pad(2)}")
    expect ann.send(Server.search.find("lab")).total == 24
  })
}

test "for everyone but its organizer, a private series is found and ordered as Private meeting" {
  play(() => {
    Office { ann, bo, mia, .. } = varied_office()
    _ = book(ann, "Appraisals", once("2027-03-03", hours(9, 10)), is_private: true)
    expect titles(ann, "lee") == ["Appraisals", "Design sync"]
    expect titles(ann, "apprais") == ["Appraisals"] and titles(ann, "private").is_empty()
    for outsider in [bo, mia] {
      expect outsider.send(Server.search.find("apprais")) == Matches { listed: [], total: 0 }
      expect titles(outsider, "lee") == ["Design sync", "Private meeting"]
      expect next_dates(outsider, "private") == ["2027-03-03 9:00-10:00 Nook"]
    }
  })
}
