const ten = Disk { megabytes: 10, reserve: 25 }

expect has_room(ten, :new, 6500) and not has_room(ten, :new, 6501)
expect has_room(ten, :moved, 9000) and not has_room(ten, :moved, 9001)
expect not has_room(Disk { ..ten, reserve: 100 }, :new, 0)
expect has_room(Disk { megabytes: 1, reserve: 0 }, :new, 0)
expect has_room(none, :new, 2_000_000_000)
