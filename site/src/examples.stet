// Walls to start from. Each shows off one thing, and leaves something to find out.
import ./layout { Layout }
import ./notation

pub table Example | title: Str              | text: Str {
  leap            | "Loop and leap"         | "plastic.both-0-B2-J6-P12-Q16-N19-K16-N13-Q18-P21-N23g-Q31-W39-X47"
  slow_loop       | "Too slow for the loop" | "plastic.both-62-B3-O9-V18-V25-R29-N25-R21-V26-V35-V46"
  fastest_way     | "The fastest way down"  | "polished.solid-0-B3-E18-K33-S45.solid-0-C3-T45.solid-0-D3-N8-W24-U45"
  hump            | "Too fast for the hill" | "plastic.both-0-C2-O7-T13-Q22-V32-W40-V47"
  switchbacks     | "Switchbacks"           | "plastic.both-0-B3-E20-F36t-I40t-L36-N24-O14g-Q3-U6-W20-Y46"
  ramp            | "A plain ramp"          | "plastic.solid-0-D4-V45"
}

pub fn Example.layout(self) -> Layout {
  notation.read(@text) else panic("an example can't be read")
}
