// A keeper whose saved/ is in use, full, hanging, gone or replaced.
import file_details
import io
import server/scenarios {
  CommandResult, Peers, becomes_true, consistently, main_host, read_file, run_command,
  set_disk_fault, wait, write_file,
}
import ./helpers {
  book_tonight, booked_dates, clear_fire, confirm_fire, has_full_path, pass_night, skip_to,
  start_keeper, start_keeper_at, today, valves,
}
import ./towns { Locality, brisk_town, hurried, plain_town, with_town }
import ./waterworks { Waterworks }

with Peers = Waterworks {}

test "a second keeper for the same town refuses to start" with scenarios {
  with_town(brisk_town, () => {
    _ = start_keeper_at("23:00")
    wait(1s)
    expect run_command("-t town run") == CommandResult {
      exit_code: 2,
      stderr: "nightkeeper: another keeper is running for this town\n",
    }
  })
}

test "a full disk stops the records, and not the valves" with scenarios {
  with_town(brisk_town, () => {
    process = start_keeper_at("23:00")
    wait(9m)
    set_disk_fault(:full)
    expect pass_night() is none
    expect valves() == [60, 45, 40]
    expect process.stderr().count("keeping records: failing") == 1
  })
}

test "every zone is held while the requests hang, and trimmed again afterward" with scenarios {
  with_town(brisk_town, () => {
    _ = start_keeper_at("23:00")
    wait(9m)
    set_disk_fault(:stalled("town/saved"))
    wait(6s)
    expect consistently(2m, () => valves() == [60, 45, 40])
    set_disk_fault(:ok)
    wait(9m)
    expect valves() == [56, 42, 36]
  })
}

type Occasion = fire | morning | stop

test "whichever folder hangs, the keeper gives full pressure when it's due" with scenarios {
  with_town(brisk_town, () => {
    process = start_keeper_at("23:00")
    for folder in ["fires", "nights", "reports", "references"] {
      write_file("town/saved/{folder}/other", "")
    }

    wait(2m)
    expect valves() == [58, 45, 40]
    set_disk_fault(:stalled("town/saved{each("", "/fires", "/nights", "/reports", "/references")}"))
    skip_to("06:00")  // The report is written by day, and the flows by night.
    wait(20s)
    skip_to("02:00")
    wait(2m)
    match each(Occasion.all) {
      :fire => main_host().edit_disk(disk => disk.files["town/saved/fires/hill.fire"] = [])
      :morning => skip_to("06:00")
      :stop => process.signal(:term)
    }

    wait(11s)
    expect valves() == [60, 45, 40]
  })
}

fn on_host<E: Shown>(work: fn() fails E) {
  main_host().run_function(() => work() catch e { panic("the test's own files: {e}") })
}

// How saved/ goes out of a keeper's reach.
type Loss = link_broken | town_renamed | renamed | swapped

fn Loss.prepare(self) {
  if self is not :link_broken { return }
  on_host(() => {
    io.make_folders("disk")
    file_details.make_symlink("../disk", "town/saved")
  })
}

fn Loss.folder(self) -> Path {
  match self {
    :link_broken => "disk"
    :town_renamed => "town"
    :renamed | :swapped => "town/saved"
  }
}

fn Loss.begin(self) {
  on_host(() => {
    io.rename(@folder(), "away")
    if self is :swapped { io.make_folders("town/saved") }
  })
}

// This fails if the keeper has put anything in the folder's place.
fn Loss.end(self) { on_host(() => io.rename("away", @folder())) }

test "every zone is held while saved/ is out of reach, and a fire's hold outlasts that"
    with scenarios {
  with_town(plain_town, () => {
    loss = each(Loss.all)
    loss.prepare()
    process = start_keeper_at("01:54")
    wait(6m)
    expect run_command("-t town fire hill").exit_code == 0
    wait(500ms)
    expect valves() == [50, 50, 49.5]
    loss.begin()
    wait(6m)
    expect valves() == [50, 50, 50] and Peers.steps.size == 2
    expect process.stderr().count("reading firefighting requests: failing") == 1
    loss.end()
    wait(6m)
    expect valves() == [50, 50, 49] and not process.stderr().contains("hill: all clear")
    expect run_command("-t town all-clear hill") == CommandResult {}
    wait(1m)
    expect valves()[0] == 49.5
  })
}

test "a booked night isn't trimmed while saved/ is out of reach" with scenarios {
  with_town(plain_town, () => {
    loss = each(Loss.all)
    loss.prepare()
    skip_to("22:58")
    book_tonight()
    process = start_keeper()
    wait(3m)
    loss.begin()
    wait(6m)
    expect process.stderr().count("reading the bookings: failing") == 1
    loss.end()
    wait(6m)
    expect valves() == [50, 50, 50]
  })
}

test "a minute that falls due as saved/ goes isn't saved in its place" with scenarios {
  with_town(plain_town, () => {
    loss = each(Loss.all)
    loss.prepare()
    _ = start_keeper_at("02:00")
    wait(9900ms)
    loss.begin()
    wait(1s)
    expect read_file("town/saved/nights/{today()}.json") is none
    loss.end()
  })
}

test "a link to a saved/ that's gone isn't listed as no bookings" with scenarios {
  with_town(plain_town, () => {
    Loss.link_broken.prepare()
    expect booked_dates() == ""
    Loss.link_broken.begin()
    expect run_command("-t town reference").exit_code == 1
  })
}

type Tenths = Int where 0 <= it <= 200  // of a second
type Spells = List<(Tenths, Tenths)> where 1 <= it.size <= 3

// The waterworks checks each reduction against the fire, or else the booking.
test "a hold or a booking lasts, however and whenever saved/ comes and goes" (
  fire: Locality?,
  loss: Loss,
  spells: Spells,
) with scenarios {
  set_time_limit(120s)
  with_town(plain_town.at_pace(hurried), () => {
    loss.prepare()
    skip_to("22:00")
    if fire is some(zone) { confirm_fire(zone.name) } else { book_tonight() }
    process = start_keeper_at("01:59:50")
    wait(1s)
    for (there, away) in spells {
      wait(100ms * there)
      loss.begin()
      wait(100ms * away)
      loss.end()
    }

    wait(10s)
    zone = fire else return
    expect not process.stderr().contains("zone {zone.name}: all clear")
    clear_fire(zone.name)

    // A valve below it that's in a run of steps may finish those first.
    expect becomes_true(5m, () => not has_full_path(zone.name))
  })
}
