// The sky and the distance, as sheets of paper one behind another.
import ../art/daylight { Color, Sheet, sun_radius }
import ../art/landscape
import ../art/shapes { Point, leaf, row_of, wobble }
import ../state/viewpoint
import ./layer { Layer }

const sky_bands = 7

pub view Backdrop() {
  <Sky/>
  <Stars/>
  <Sun/>
  <Moon/>
  <Layer pace={0.12}><Clouds/></Layer>
  <Layer pace={0.2}>
    <Scenery sheet={:far_hills} outline={landscape.hills(landscape.horizon, 28.0)}/>
  </Layer>
  <Layer pace={0.35}><Scenery sheet={:near_hills} outline={landscape.hills(-330.0, 120.0)}/></Layer>
  <Layer pace={0.5}><Scenery sheet={:town} outline={landscape.town()}/></Layer>
  <Layer pace={0.8}><Scenery sheet={:orchard} outline={landscape.orchard()}/></Layer>
}

pub view Scenery(sheet: Sheet, outline: Str) {
  <path class="shadow behind" d={outline}/>
  <Tinted color={sheet.color(viewpoint.minute)} outline={outline}/>
}

view Tinted(color: Color, outline: Str) {
  <path d={outline} fill="rgb({color.red} {color.green} {color.blue})"/>
}

view Sky() {
  live frame = viewpoint.frame
  live top = Sheet.zenith.color(viewpoint.minute)
  live bottom = Sheet.skyline.color(viewpoint.minute)
  live horizon = viewpoint.seen_from.project(@frame, Point { x: 0.0, y: landscape.horizon }).y

  <Tinted color={@top} outline={shapes.rectangle(0.0, 0.0, @frame.width, @frame.height)}/>
  for band in 1..sky_bands {
    <g transform="translate(0 {@horizon * F64(band) / F64(sky_bands)})">
      <Band band={band} color={@top.toward(@bottom, F64(band) / F64(sky_bands - 1))}/>
    </g>
  }
}

view Band(band: Int, color: Color) {
  live outline = landscape.sky_band(viewpoint.frame.width, viewpoint.frame.height / 4.0, F64(band))

  <path class="shadow faint" d={@outline}/>
  <Tinted color={color} outline={@outline}/>
}

view Sun() {
  live level = daylight.sun_level(viewpoint.minute)
  live x = viewpoint.frame.left + viewpoint.frame.clear_width() * 0.68
  live y = viewpoint.seen_from.project(viewpoint.frame, Point { x: 0.0, y: @level }).y

  <g
    transform="translate({@x} {@y}) scale({1.0 / viewpoint.seen_from.pixel})"
    opacity={1.0 - daylight.darkness(viewpoint.minute)}
  >
    <circle r={sun_radius * 2.3} fill="#fff1b8" opacity="0.2"/>
    <circle r={sun_radius * 1.6} fill="#fff1b8" opacity="0.35"/>
    <circle id="sun" r={sun_radius} fill="#f9a63a"/>
    <circle r={sun_radius * 0.8} fill="#ffd463"/>
  </g>
}

view Moon() {
  live x = viewpoint.frame.left + viewpoint.frame.clear_width() * 0.8
  live y = viewpoint.seen_from.project(viewpoint.frame, Point { x: 0.0, y: -690.0 }).y

  // It leaves the sky to the charts when the camera pulls back.
  live nearness = 1.0 - shapes.ease(@y / viewpoint.frame.height, 0.4, 0.6)

  <path
    d="M-12 -38A40 40 0 1 1 -34 21A33 33 0 0 0 -12 -38Z"
    fill="#fbf0d9"
    transform="translate({@x} {@y}) scale({1.0 / viewpoint.seen_from.pixel})"
    fill-opacity={daylight.darkness(viewpoint.minute) * @nearness}
  />
}

view Stars() {
  live count = (viewpoint.frame.width / 20.0).to_int_clamped(1, 200)
  live outline = row_of(@count, 0.0, viewpoint.frame.width, x => {
    y = viewpoint.frame.height * 0.35 * (1.0 + wobble(x, 6.0))
    row_of(4, -0.785, 5.498, lean => leaf(x, y, 3.0 + 1.5 * wobble(x, 7.0), lean))
  })

  <path d={@outline} fill="#fbf0d9" opacity={0.4 * daylight.darkness(viewpoint.minute)}/>
}

view Clouds() {
  live outline = row_of(14, -600.0, 6400.0, x => {
    landscape.cloud(x, -670.0 + 80.0 * wobble(x, 8.0), 56.0 + 18.0 * wobble(x, 9.0))
  })

  <g opacity={1.0 - daylight.darkness(viewpoint.minute)}>
    <path class="shadow faint" d={@outline}/>
    <Tinted color={Sheet.clouds.color(viewpoint.minute)} outline={@outline}/>
  </g>
}
