// The pieces, which glide between the tray and the display.
import ../game/game { Whereabouts, center }
import ../game/vector { Vector }
import ../rules/grid { Pose, Spot }
import ../rules/wire { Wire }
import ./layout { Layout, loose_tilt }
import ./outlines { glow_path, wire_path }
import ./tube { Tube }

pub view Piece(
  index: Int,
  wire: Wire,
  pose: Pose,
  whereabouts: Whereabouts,
  is_selected: Bool,
  layout: Layout,
  ...g,
) {
  // This isn't kept below four, so that the fourth turn doesn't spin the piece backward.
  var turns: Int = pose.turns
  task follow_turns {
    restart on pose.turns

    @turns += (pose.turns - @turns + 2).floor_mod(4) - 2
  }

  live place = match whereabouts {
    :in_tray => layout.home(index)
    :dragged(on_grid) | :loose(on_grid) | :placed(on_grid) => layout.to_stage(on_grid)
  }
  live scale = if whereabouts is :in_tray { layout.tray_scale } else { 1.0 }

  <g
    id="piece-{index + 1}"
    class="piece tint-{index}"
    class.dragged={whereabouts is :dragged(_)}
    class.loose={whereabouts is :loose(_)}
    class.placed={whereabouts is :placed(_)}
    class.selected={is_selected}
    style.transform="translate({@place.x}px, {@place.y}px)"
    ...
  >
    <g
      class="body"
      style.rotate="{if whereabouts is :loose(_) { loose_tilt } else { 0.0 }}deg"
      style.transform="scale({@scale * mirror(pose)}, {@scale}) rotate({90 * @turns}deg)"
    >
      <path class="grip" d={wire_path(wire)}/>
      <Tube wire={wire}/>
    </g>
  </g>
}

// An outline of the piece, at the spot that it would take.
pub view Ghost(index: Int, wire: Wire, spot: Spot, layout: Layout) {
  live place: Vector = layout.to_stage(center(wire, spot))

  <path
    class="ghost-wire tint-{index}"
    d={glow_path(wire)}
    transform="translate({@place.x} {@place.y}) scale({mirror(spot.pose)} 1) rotate({90 * spot.pose.turns})"
  />
}

fn mirror(pose: Pose) -> F64 {
  if pose.is_flipped { -1.0 } else { 1.0 }
}
