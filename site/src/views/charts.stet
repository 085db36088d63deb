// The three charts. They're drawn from one forecast, and share the year that's pointed at.
import ../almanac
import ../drawing/axes { axis_for }
import ../rules/bed { BedYear }
import ../rules/coves { Cove }
import ../rules/decade { Season }
import ../rules/plan { year_count }
import ../words { figure, tonnes }
import ./chart { Bar, Chart, Figure, PinnedReading, Reading }

pub view Charts() {
  <section class="charts" aria-label="The decade">
    <StandingChart/>
    <LandedChart/>
    <HoursChart/>
  </section>
}

// The height of a stack of the first few coves.
fn stacked(season: Season, coves: Int, amount: fn(BedYear) -> Int) -> Int {
  season.beds[..coves].sum(amount)
}

view StandingChart() {
  live standing = almanac.seasons.map(it => it.standing())
  live pinned = almanac.pinned_seasons.map(it => it.standing())
  live axis = axis_for(@standing + @pinned + [almanac.seasons[0].before()])

  <Chart
    name="standing"
    title="Weed on the rocks"
    legend="wet tonnes standing after each season, cove upon cove"
    axis={@axis}
    unit={:tonne}
    pinned={@pinned}
  >
    view marks() {
      // Each layer reaches down to the floor, and the nearer coves are drawn over it.
      for cove in Cove.all.reversed() {
        today = stacked(almanac.seasons[0], Int(cove) + 1, it => it.before)
        tops = almanac.seasons.map(season => stacked(season, Int(cove) + 1, it => it.standing))
        <polygon class="shade-{cove.name}" points={@axis.area(today, tops)}/>
      }
      for year, amount in @standing key year {
        <Figure year={year} text={figure(amount)}/>
      }
    }
    view readings() {
      <Reading>"{tonnes(almanac.season.standing())} left standing"</Reading>
      if @pinned.get(almanac.year) is some(amount) {
        <PinnedReading>"{tonnes(amount)} in the pinned plan"</PinnedReading>
      }
    }
  </Chart>
}

fn landed_reading(landed: Int, promise_in_tenths: Int) -> Text {
  if landed == promise_in_tenths { return "{tonnes(landed)} landed, just as promised" }
  side = if landed < promise_in_tenths { "short of" } else { "over" }
  "{tonnes(landed)} landed, {tonnes((landed - promise_in_tenths).abs())} {side} the promise"
}

view LandedChart() {
  live landed = almanac.seasons.map(it => it.landed())
  live pinned = almanac.pinned_seasons.map(it => it.landed())
  live axis = axis_for(@landed + @pinned + [almanac.promise_in_tenths])

  <Chart
    name="landed"
    title="Weed landed"
    legend="wet tonnes, against the red line of your promise"
    axis={@axis}
    unit={:tonne}
    pinned={@pinned}
  >
    view marks() {
      for year, season in almanac.seasons key year {
        <g data-year={year}>
          for cove in Cove.all {
            below = stacked(season, Int(cove), it => it.landed)
            <Bar
              class="shade-{cove.name}"
              axis={@axis}
              year={year}
              from={below}
              to={below + season.beds[Int(cove)].landed}
            />
          }
          <Bar
            class="shade-wanting"
            axis={@axis}
            year={year}
            from={season.landed()}
            to={almanac.promise_in_tenths}
          />
        </g>
      }
      <polyline
        class="promise"
        points={@axis.steps(List.filled(year_count, almanac.promise_in_tenths))}
      />
      for year, amount in @landed key year {
        <Figure year={year} text={figure(amount)} is_amiss={amount < almanac.promise_in_tenths}/>
      }
    }
    view readings() {
      <Reading>{landed_reading(almanac.season.landed(), almanac.promise_in_tenths)}</Reading>
      if @pinned.get(almanac.year) is some(amount) {
        <PinnedReading>"{tonnes(amount)} in the pinned plan"</PinnedReading>
      }
    }
  </Chart>
}

view HoursChart() {
  live needed = almanac.seasons.map(it => it.hours_needed())
  live given = almanac.seasons.map(it => Int(it.tide_hours))
  live pinned = almanac.pinned_seasons.map(it => it.hours_needed())

  // The hours that the pinned plan's tides give, in each year when they aren't the present plan's.
  live pinned_given: List<Int?> = List.filled_by(year_count, year => {
    hours = try almanac.pinned_seasons.get(year)?.tide_hours
    if hours == @given[year] { none } else { hours }
  })

  live axis = axis_for(@needed + @pinned + @given + @pinned_given.filter_map(it => it))
  live tides = almanac.tallies[almanac.year]

  <Chart
    name="hours"
    title="Hours of low water"
    legend="those you need, against the blue line of those you have"
    axis={@axis}
    unit={:hour}
    pinned={@pinned}
  >
    view marks() {
      for year, hours in @needed key year {
        <g data-year={year}>
          <Bar class="shade-sea" axis={@axis} year={year} from={0} to={min(hours, @given[year])}/>
          <Bar class="shade-wanting" axis={@axis} year={year} from={@given[year]} to={hours}/>
        </g>
      }
      <polyline class="tide" points={@axis.steps(@given)}/>
      for year, differing in @pinned_given key year {
        if differing is some(hours) {
          <polyline class="pinned-tide" points={@axis.level(year, hours)}/>
        }
      }
      for year, hours in @needed key year {
        <Figure year={year} text="{hours}" is_amiss={hours > @given[year]}/>
      }
    }
    view readings() {
      <Reading>
        "{@needed[almanac.year]} h needed, and the tides give {@given[almanac.year]} h"
      </Reading>
      <p class="second-reading">
        "In tides: {@tides.needed} needed, and you can work {@tides.workable}"
      </p>
      if @pinned.get(almanac.year) is some(amount) {
        <PinnedReading>
          "{amount} h in the pinned plan"
          if @pinned_given[almanac.year] is some(hours) { ", whose tides give {hours} h" }
        </PinnedReading>
      }
    }
  </Chart>
}
