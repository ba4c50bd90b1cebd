const large = Placement { x: 0, y: 200, size: 80 }
const small = Placement { x: 100, y: 100, size: 30, turn: 60, is_mirrored: true }

expect next_hint([small, large], []) == large
expect next_hint([small, large], [large.moved(20, 0)]) == small
expect next_hint([small, large], [large, small.mirrored()]) == small
expect is_found(small, [large, small.moved(10, 0)])
expect not is_found(small, [small.moved(20, 0), small.mirrored()])
expect describe(small) == "A copy fits between the pink rings: size 30%, turn 60°, mirrored."
