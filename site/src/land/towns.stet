// The towns. Holiday traffic leaves the ones where people live for the ones that they like.
import shading { Vec2, vec2 }

// `people` and `appeal` only matter in proportion to the other towns'.
pub table Town | title: Str    | x: F32 | y: F32 | people: Int | appeal: Int {
  santa_brisa  | "Santa Brisa" | 38     | 180    | 10          | 2
  fort_ochre   | "Fort Ochre"  | 72     | 48     | 6           | 1
  last_chance  | "Last Chance" | 52     | 306    | 2           | 1
  copper_flat  | "Copper Flat" | 236    | 308    | 3           | 2
  juniper      | "Juniper"     | 290    | 42     | 2           | 3
  lucky_palms  | "Lucky Palms" | 478    | 108    | 2           | 10
  lake_mirage  | "Lake Mirage" | 462    | 292    | 1           | 7
}

pub fn Town.at(self) -> Vec2 { vec2(@x, @y) }

// How far its houses reach, in kilometers.
pub fn Town.radius(self) -> F32 { 13 + F32(@people + @appeal) * 0.8 }

pub fn Town.covers(self, at: Vec2) -> Bool { (@at() - at).length() < @radius() }

pub fn near(at: Vec2, reach: F32) -> Town? {
  Town.all.first_where(town => (town.at() - at).length() < reach)
}
