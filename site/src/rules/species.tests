import random
import ./grid { cells_of, grid_side }
import ./score { judge }

test "every species stays clear of the board's top and sides" {
  cells = cells_of(Species.all[each(0..12)].secret())
  for i in 0..grid_side {
    expect not (cells[i] or cells[i * grid_side] or cells[i * grid_side + grid_side - 1])
  }
}

test "every species can be matched in full, with its copies placed in reverse" {
  secret = Species.all[each(0..12)].secret()
  expect judge(cells_of(secret), secret.reversed()).percent() == 100
}

test "every copy may slip 3 units right, 2 down and 1 degree left, and still win" {
  secret = Species.all[each(0..12)].secret()
  unsteady = secret.map(placement => placement.moved(3, -2).with_turn(placement.turn - 1))
  expect judge(cells_of(secret), unsteady).is_win()
}

test "each foot may slip its own way by up to 3 units, if the turns and sizes are exact" {
  set_time_limit(120s)
  secret = each(Species.all).secret()
  target = cells_of(secret)
  var rng = random.new(1)
  for _ in 0..50 {
    var slipped: List<Placement> = secret
    for edit placed in slipped {
      placed = placed.moved(rng.between(-3, 3), rng.between(-3, 3))
    }

    expect judge(target, slipped).is_win()
  }
}

test "leaving out any one copy loses" {
  secret = Species.all[each(0..12)].secret()
  target = cells_of(secret)
  for left_out in secret {
    expect not judge(target, secret.filter(placement => placement != left_out)).is_win()
  }
}

test "no species is won before the player has moved" {
  kind = Species.all[each(0..12)]
  expect not judge(cells_of(kind.secret()), kind.opening()).is_win()
}
