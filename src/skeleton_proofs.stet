// Links that can be left out without changing the count take no shared pin with them.
part of skeleton

// A point that lost all of its links would be free to move, which would show in the count.
proof fn point_keeps_a_link(
  skeleton: Skeleton,
  motions: Int,
  left_out: [Size],
  body: [Size],
  point: Size,
) {
  require skeleton.has_motions(motions, []), skeleton.has_motions(motions, left_out)
  require skeleton.bodies.has(body), body.has(point)
  claim any link, kept in skeleton.bodies { not left_out.has(link) and kept.has(point) }

  anchor = if body[0] == point { body[1] } else { body[0] }
  prove every basis: Framework {
    if skeleton.can_hold(basis, left_out)
        and every link, kept in skeleton.bodies { left_out.has(link) or not kept.has(point) } {
      skeleton.can_hold(basis.with_distance(point, anchor), [])
    }
  } by {
    laman.loose_point_can_be_tied(basis, point, anchor)
  }
}

// Each shared pin is a point, so links that have only those can't take a pin with them unnoticed.
pub proof fn no_pin_is_lost(
  mechanism: Mechanism,
  skeleton: Skeleton,
  motions: Int,
  left_out: [Size],
) {
  require skeleton.stands_for(mechanism)
  require skeleton.has_motions(motions, []), skeleton.has_motions(motions, left_out)
  require every link in left_out { mechanism.shares_every_pin(link) }
  claim mechanism.keeps_every_pin(left_out)

  pins = shared_pins(mechanism, mechanism.pin_names.size)
  prove every index, link in mechanism.links {
    every pin in link.pins {
      any other, kept in mechanism.links { not left_out.has(other) and kept.is_on(pin) }
    }
  } by {
    prove range_list(0, mechanism.pin_names.size)[pin] == pin
    if left_out.has(index) and pins.find(pin) is some(point) {
      point_keeps_a_link(skeleton, motions, left_out, skeleton.bodies[index], point)
    }
  }
}
