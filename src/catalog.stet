// The back catalog that closes the chronicle: what each packet promised, and what it then grew.
import ./fad { Fad }
import ./layout
import ./packet { Packet }

pub type Catalog { rows: Text = "", on_sale: Packet? = none }

pub fn Catalog.new() -> Catalog { Catalog {} }

fn row(number: Str, variety: Str, promised: Str, growers: Str, harvest: Str) -> Text {
  figures = "{promised.pad_start(10)}{growers.pad_start(13)}{harvest.pad_start(12)}"
  "{number.pad_start(5)}  {variety.pad_end(30)}{figures}\n"
}

fn packet_row(packet: Packet, growers: Str, harvest: Str) -> Text {
  row("{packet.number}", packet.variety, packet.harvest.with_commas(), growers, harvest)
}

// Takes a season's packet, and what became of the one before.
pub fn Catalog.add(edit self, packet: Packet, previous: Fad?) {
  if previous is some(fad) {
    @rows.add(packet_row(fad.packet, "{fad.followers}", fad.harvest.with_commas()))
  }

  @on_sale = packet
}

pub fn Catalog.typed(self) -> Text {
  latest = @on_sale else panic("a chronicle has at least one season")
  title = layout.heading("The back catalog")
  heading = row("No.", "Variety", "Promised", "Sown by", "Each grew")
  "{title}\n{heading}{@rows}{packet_row(latest, "you?", "")}".trim_end()
    + "\n\n{latest.variety} is on sale now. It cannot fail.\n"
}
