// An engraving of one cove at high water, with its fronds as they stand in the chosen year.
import ../almanac
import ../drawing/fronds { Frond, Stand, level_of, plate_height, plate_width }
import ../drawing/scenery
import ../rules/bed { height_at }
import ../rules/coves { Cove }
import ../words { tonnes }

const growing_ms = 260.0

pub view Plate(cove: Cove, top: Int) {
  live bed = almanac.guesses.beds[Int(cove)]
  live bed_year = almanac.season.beds[Int(cove)]
  live left = height_at(@bed, @bed_year.standing)
  live grown = height_at(@bed, @bed_year.standing + @bed_year.landed)

  <svg
    class="plate"
    viewBox="0 0 {plate_width} {plate_height}"
    role="img"
    aria-label="{cove.title} in {almanac.calendar_year(almanac.year)}, with fronds {@left} cm tall"
  >
    <Scenery cove={cove}/>
    <Weed seed={Int(cove)} stand={Stand { grown: F64(@grown), left: F64(@left) }} top={top}/>
    if almanac.plan.storm == almanac.year { <Storm torn={@bed_year.torn}/> }
    <Staff top={top}/>
    if almanac.pinned_seasons.get(almanac.year) is some(pinned) {
      <PinnedHeight height={height_at(@bed, pinned.beds[Int(cove)].standing)} top={top}/>
    }
    <KnifeLine height={almanac.plan.cuts[Int(cove)].knife} top={top}/>
  </svg>
}

view Scenery(cove: Cove) {
  <path class="skyline" d={scenery.skyline(cove)}/>
  <path class="water" d={scenery.water(Int(cove))}/>
  <path class="horizon" d="M0 {scenery.water_level}H{plate_width}"/>
  for index, boulder in scenery.boulders(Int(cove)) key index {
    <path class="boulder" d={boulder.outline}/>
    <path class="shading" d={boulder.shading}/>
  }
}

view Storm(torn: Int) {
  <rect class="gloom" width={plate_width} height={scenery.water_level + 16}/>
  <path class="rain" d={scenery.rain()}/>
  <path class="breakers" d={scenery.breakers()}/>
  <text class="torn" x={plate_width / 2} y={scenery.water_level + 85}>
    "{tonnes(torn)} torn away"
  </text>
}

view Weed(seed: Int, stand: Stand, top: Int) {
  live plants = fronds.plant_bed(seed)
  var shown = stand

  task grow {
    restart on stand

    if Window.matches_media("(prefers-reduced-motion: reduce)") { @shown = stand }
    from = @shown
    start = await Window.next_frame()
    while @shown != stand {
      now = await Window.next_frame()
      @shown = from.toward(stand, (now - start) / growing_ms)
    }
  }

  if @shown.left < @shown.grown {
    <g class="taken">
      <Fronds plants={@plants} stand={Stand { ..@shown, left: @shown.grown }} top={top}/>
    </g>
  }
  <g class="living"><Fronds plants={@plants} stand={@shown} top={top}/></g>
}

// Each shape is drawn in ink and then in a thinner tint, which leaves it an outline.
view Fronds(plants: [Frond], stand: Stand, top: Int) {
  live stems = fronds.stems(plants, stand, top)
  live bladders = fronds.bladders(plants, stand, top)

  <path class="stems ink" d={@stems}/>
  <path class="stems tint" d={@stems}/>
  <path class="bladders ink" d={@bladders}/>
  <path class="bladders tint" d={@bladders}/>
}

view Staff(top: Int) {
  <g class="staff">
    for height in 20..=top by 20 {
      level = level_of(F64(height), top)
      <path d="M0 {level}h16"/>
      <text x="22" y={level + 13}>"{height}"</text>
    }
  </g>
}

view KnifeLine(height: Int, top: Int) {
  live level = level_of(F64(height), top)

  <g class="knife">
    <line x1="76" x2={plate_width} y1={@level} y2={@level}/>
    <path d="M{plate_width} {@level - 24}l-40 24l40 24z"/>
  </g>
}

// Marks how tall the fronds would be this year under the pinned plan.
view PinnedHeight(height: Int, top: Int) {
  <g class="pinned-height" transform="translate(0 {level_of(F64(height), top)})">
    <line x1="110" x2={plate_width}/>
    <path d="M110 -22l22 22l-22 22l-22 -22z"/>
  </g>
}
