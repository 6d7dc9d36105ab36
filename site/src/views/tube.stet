// A wire, drawn as a neon tube with its center at the origin.
import ../rules/wire { Wire }
import ./outlines { glow_path, ticks_path, wire_path }

pub view Tube(wire: Wire) {
  live glow = glow_path(wire)

  <path class="bare-wire" d={wire_path(wire)}/>
  <path class="halo" d={@glow} filter="url(#haze)"/>
  <path class="gas" d={@glow}/>
  <path class="core" d={@glow}/>
  <path class="ticks" d={ticks_path(wire)}/>
}

// The filter's area is fixed, since a straight wire's own box has no width.
pub view Haze() {
  <filter id="haze" filterUnits="userSpaceOnUse" x="-250" y="-250" width="500" height="500">
    <feGaussianBlur stdDeviation="11"/>
  </filter>
}
