// Two ways to see the average drift of each of a model's gauges.
import locale
import time { Date }
import ../links
import ../rules/check { Percent }
import ../rules/fleet { Model }
import ../rules/units { Unit }
import ../plant
import ../words
import ./scale { Scale }

data Peer { key id: Text, tag: Text, removed: Date?, rate: Percent, stands_out: Bool }

// The units of a model that have a rate, slowest first.
fn peers_of(model: Model) -> List<Peer> {
  plant.survey.units_of(model).filter_map(unit => peer_of(unit, model)).sorted_by(peer => peer.rate)
}

fn peer_of(unit: Unit, model: Model) -> Peer? {
  rate = try unit.average_rate()
  Peer {
    id: unit.id(),
    tag: unit.tag,
    removed: unit.removed,
    rate,
    stands_out: model.is_outlier(rate),
  }
}

fn Peer.is_present_at(self, tag: Str) -> Bool { @tag == tag and @removed is none }

fn Peer.label(self) -> Text {
  until_removed = if @removed is some(day) { ", until {words.day(day)}" } else { "" }
  "{@tag}{until_removed}: {words.rate(@rate)}"
}

fn headroom(fastest: Percent) -> F64 { max(F64(fastest), 0.05) * 1.05 }

// A dot for each gauge. Strips that are given the same `fastest` can be compared.
pub view Strip(model: Model, fastest: Percent) {
  across = Scale { start: 0.0, end: headroom(fastest) }

  <svg class="strip" role="img" aria-label="The drift of each {model.name}">
    <line class="grid" x2="100%" y1="50%" y2="50%"/>
    for i, peer in peers_of(model) {
      // The dots are staggered, so that those with the same rate don't hide each other.
      <circle
        class.outlier={peer.stands_out}
        cx="{across.place(F64(peer.rate))}%"
        cy="{20 + (i * 2 + 2) % 5 * 15}%"
        r="3.5"
        data-tip={peer.label()}
      />
    }
    if model.median_rate is some(median) {
      x = across.place(F64(median))
      <line class="median" x1="{x}%" x2="{x}%" y2="100%"/>
    }
  </svg>
}

// A bar for each unit, which leads to its gauge. The one in place at the `marked` tag is picked
// out.
pub view Ranking(model: Model, marked: Str = "") {
  live peers = peers_of(model)

  fastest = @peers.last() else return
  up = Scale { start: 0.0, end: headroom(fastest.rate) }

  <div class="ranking" class.has-mark={not marked.is_empty()}>
    for i, tick in scale.ticks(up.end) key i {
      <div class="level" style.bottom="{up.place(tick)}%">
        <span>"{locale.number(tick)}%"</span>
      </div>
    }
    for peer in @peers {
      label = peer.label()
      <a
        href={links.gauge(peer.tag)}
        class="bar"
        class.outlier={peer.stands_out}
        class.marked={peer.is_present_at(marked)}
        style.height="{up.place(F64(peer.rate))}%"
        aria-label={label}
        data-tip={label}
        tabindex="-1"
      ></a>
    }
    if model.median_rate is some(median) {
      <div class="level median" style.bottom="{up.place(F64(median))}%"></div>
    }
    if @peers.find_where(peer => peer.is_present_at(marked)) is some(place) {
      <BarTag
        tag={marked}
        middle={(F64(place) + 0.5) / F64(@peers.size) * 100.0}
        top={up.place(F64(@peers[place].rate))}
        median={model.median_rate.map(rate => up.place(F64(rate)))}
      />
    }
  </div>
  <PeerLegend/>
}

// A tag and the gap under it take up this much of the chart's height, in percent.
const tag_height = 11.0

// The places are in percent of the chart. The tag's box reaches from the nearer edge to as far
// again past the bar's middle, so the tag is centered if it fits, and otherwise grows away from
// that edge.
view BarTag(tag: Str, middle: F64, top: F64, median: F64?) {
  // If the median would run through it, it stands on that line.
  bottom = if median is some(line) and top < line < top + tag_height { line } else { top }

  <div
    class="bar-tag"
    class.from-right={middle > 50.0}
    style.width="{2.0 * min(middle, 100.0 - middle)}%"
    style.bottom="{bottom}%"
  >
    <span class="tag">{tag}</span>
  </div>
}

pub view AmongPeers(model: Model, tag: Str) {
  if model.run_count == 0 { return }
  <section class="among-peers">
    <h2>"Among the "<a href={links.model(model.name)}>{model.name}</a>" gauges"</h2>
    <Ranking model={model} marked={tag}/>
  </section>
}

pub view PeerLegend() {
  <ul class="legend">
    <li><i class="key"></i>"One gauge's average drift a year"</li>
    <li><i class="key outlier"></i>"Over twice its model's median"</li>
    <li><i class="key median"></i>"Median"</li>
  </ul>
}
