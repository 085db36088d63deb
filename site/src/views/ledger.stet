// The figures behind the charts, as an account that can be checked by hand.
import fields
import extra/data_table
import widgets/tabs
import ../almanac
import ../rules/bed { BedYear }
import ../rules/coves { Cove }
import ../rules/decade { Season }
import ../rules/plan { YearIndex, year_count }
import ../rules/tally { Tally }
import ../words { figure }
import ./note { Note }

type Account = whole_shore | cove(Cove)

const accounts = [Account.whole_shore] + Cove.all.map(cove => Account.cove(cove))

fn Account.title(self) -> Text {
  match self {
    :whole_shore => "The whole shore"
    :cove(cove) => cove.title
  }
}

fn Account.beds(self, season: Season) -> List<BedYear> {
  match self {
    :whole_shore => season.beds
    :cove(cove) => [season.beds[Int(cove)]]
  }
}

fn Account.tides(self, tally: Tally) -> Int {
  match self {
    :whole_shore => tally.worked.sum()
    :cove(cove) => tally.worked[Int(cove)]
  }
}

pub data Entry {
  year: YearIndex,
  before: Int,
  grown: Int,
  lost: Int,
  landed: Int,
  standing: Int,
  ready: Int,
  hours: Int,
  tides: Int,
}

pub Entry is fields.Fields

fn entry_for(year: YearIndex, beds: [BedYear], tides: Int) -> Entry {
  Entry {
    year,
    before: beds.sum(it => Int(it.before)),
    grown: beds.sum(it => Int(it.grown)),
    lost: beds.sum(it => it.lost()),
    landed: beds.sum(it => Int(it.landed)),
    standing: beds.sum(it => Int(it.standing)),
    ready: beds.sum(it => Int(it.ready)),
    hours: beds.sum(it => Int(it.hours_worked)),
    tides,
  }
}

fn Entry.print(self, field: Str) -> Text {
  match field {
    "before" => figure(@before)
    "grown" => figure(@grown)
    "lost" => figure(@lost)
    "landed" => figure(@landed)
    "standing" => figure(@standing)
    "ready" => figure(@ready)
    "hours" => "{@hours}"
    "tides" => "{@tides}"
    else => panic("every column has its case here")
  }
}

const columns = [
  data_table.column("year", "Year"),
  data_table.column("before", "Last year’s", numeric: true),
  data_table.column("grown", "+ Grown", numeric: true),
  data_table.column("lost", "− Lost", numeric: true),
  data_table.column("landed", "− Landed", numeric: true),
  data_table.column("standing", "= Standing", numeric: true),
  data_table.column("ready", "Due above the knife", numeric: true),
  data_table.column("hours", "Hours worked", numeric: true),
  data_table.column("tides", "Tides worked", numeric: true),
]

pub view Ledger() {
  var account = Account.whole_shore

  <section class="leaf ledger">
    <div class="body">
      <h2 class="leaf-title">"The Ledger of the Weed" <small>"in wet tonnes"</small></h2>
      <tabs.Tabs
        id="accounts"
        aria-label="Account"
        items={accounts}
        selected={@account}
        on.select={@account = value}
      >
        view label(item) { {item.title()} }
      </tabs.Tabs>
      <tabs.Panel id="accounts"><Entries account={@account}/></tabs.Panel>
    </div>
    <aside class="margin" aria-label="Notes on the ledger">
      <Note heading="To check it.">
        "Read along any line. Last year’s weed, with what grew, less what was lost and landed, "
        "is what stands. All is reckoned in tenths of a tonne, so it comes out exactly."
      </Note>
      <Note heading="Of a short landing.">
        "You work the coves from left to right, the nearest first. Where less is landed than was "
        "due above the knife, your hours ran out or you stopped at the promise, and the rest was "
        "left to grow."
      </Note>
      <Note heading="Of the tides worked.">
        "The moon lengthens or shortens each low water, and a year’s last part tide counts as one. "
        "A tide that two coves share is counted once, for the nearer."
      </Note>
    </aside>
  </section>
}

view Entries(account: Account) {
  live entries = List.filled_by(year_count, year => {
    entry_for(year, account.beds(almanac.seasons[year]), account.tides(almanac.tallies[year]))
  })

  live table = data_table.table(@entries, entry => "{entry.year}", columns)

  <data_table.Table table={@table} label="Ledger: {account.title()}" cards={false}>
    view row(index, row) {
      <data_table.TableRow
        table={@table}
        index={index}
        row={row}
        class.shown={row.record.year == almanac.year}
        on.pointerenter={almanac.point_at(row.record.year)}
      >
        view cell(entry, field) {
          if field == "year" {
            if almanac.plan.storm == entry.year { <i class="wide-only">"storm of "</i> }
            "{almanac.calendar_year(entry.year)}"
          } else {
            {entry.print(field)}
          }
        }
      </data_table.TableRow>
    }
  </data_table.Table>
}
