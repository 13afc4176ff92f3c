// Paints one frame of a sampler as embroidery, in a hoop that lies on a linen tablecloth.
import math { pi }
import vectors { vec2, vec3 }
import extra/tui { Color }
import ./canvas { Canvas, Paint, Point, black, coverage }
import ./dyes { Floss, ice_style }
import ./hoop { Hoop, title_rows }
import ./ice { Spot }
import ./lettering
import ./marks { Mark, needle_cell }
import ./needlework { brass_piece, needle, ring, strand, weave }
import ./sampler { Sampler }
import ./sea { Cell }
import ./signature { Signature }
import ./stitching { Stitch }

// The side of a stitch's square, in pixels. A cell of the printed frame is half as wide.
const square = 20

// The pixels around the squares that the printed hoop takes up.
const side_margin = 60
const top_margin = 80
const bottom_margin = 160

const linen: Paint = vec3(238.0, 230.0, 214.0)
const navy: Paint = vec3(34.0, 56.0, 124.0)
const inner_wood: Paint = vec3(204.0, 164.0, 106.0)
const outer_wood: Paint = vec3(224.0, 184.0, 122.0)

pub fn paint(sampler: Sampler) -> Canvas {
  var canvas = bare_cloth(sampler.hoop)
  var showing = marks_showing(sampler)
  if sampler.signature_showing() is some(signed) {
    showing.retain((cell, _) => not signed.covers(cell))
    sew_name(edit canvas, signed)
  }

  for _, mark in showing { sew_mark(edit canvas, mark, showing) }
  for place, stitch in stitching.stitches(sampler) {
    cross(edit canvas, middle_of(sampler.hoop, place), dye_of(sampler, place, stitch))
  }

  paint_hoop(edit canvas, sampler.hoop)
  if needle_cell(sampler) is some(cell) {
    floss = Floss.all[sampler.berg.seams.size - 1]
    needle(edit canvas, middle_of_cell(cell) + vec2(-4.0, 4.0), paint_of(dyes.color(floss.dye)))
  }

  sew_title(edit canvas, sampler)
  canvas
}

fn center(hoop: Hoop) -> Point {
  radius = square * hoop.size / 2
  vec2(F64(side_margin + radius), F64(top_margin + radius))
}

// The wood starts farther out than it's printed, so that it's clear of every square's corners.
fn cloth_radius(hoop: Hoop) -> F64 { F64(square * hoop.size / 2 - 8) }

fn outer_radius(hoop: Hoop) -> F64 { cloth_radius(hoop) + 24.0 }

fn middle_of_cell(cell: Cell) -> Point {
  (column, row) = cell
  vec2(
    F64(side_margin + square / 2 * column + square / 4),
    F64(top_margin + square * (row - title_rows) + square / 2),
  )
}

fn middle_of(hoop: Hoop, place: Spot) -> Point {
  middle_of_cell(hoop.cell_of(place)) + vec2(F64(square / 4), 0.0)
}

fn paint_of(color: Color) -> Paint {
  :rgb(red, green, blue) = color else panic("a picture is in full color")
  vec3(F64(red), F64(green), F64(blue))
}

// The cloth and the tablecloth, with the shadows that the wood casts on them.
fn bare_cloth(hoop: Hoop) -> Canvas {
  across = square * hoop.size
  surface = hoop.first_sea_row()
  (sky, sea) = (paint_of(hoop.cloth_color(surface - 1)), paint_of(hoop.cloth_color(surface)))

  // A corner of the squares, where the sky meets the sea.
  origin = middle_of_cell((hoop.size - 1, surface)) - vec2(F64(square / 4), F64(square / 2))
  (middle, inner, outer) = (center(hoop), cloth_radius(hoop), outer_radius(hoop))
  Canvas(across + 2 * side_margin, top_margin + across + bottom_margin, at => {
    from_shadow = (at - middle - vec2(4.0, 6.0)).length()
    if (at - middle).length() > inner + 2.0 {
      shade = 0.3 * coverage(from_shadow - outer, blur: 16.0)
      return linen * (0.75 + 0.25 * weave(at, 4.0)) * (1.0 - shade)
    }

    shade = 0.4 * coverage(inner - from_shadow, blur: 14.0)
    counted_cloth(at - origin, if at.y < origin.y { sky } else { sea }) * (1.0 - shade)
  })
}

// It has four threads to a square, and a hole at each corner for the needle.
fn counted_cloth(at: Point, dye: Paint) -> Paint {
  side = F64(square)
  to_hole = at.map(place => place - side * (place / side).round()).length()

  // The sheen is what shows the weave, on cloth as dark as the sea's.
  sheen = vec3(30.0, 36.0, 46.0)
  woven = (dye + sheen) * weave(at, side / 4.0) - sheen * 0.8
  woven.mix(black, 0.6 * coverage(to_hole - 2.0, blur: 2.0))
}

fn marks_showing(sampler: Sampler) -> Map<Cell, Mark> {
  var showing = Map.of(marks.on_cloth(sampler, has_few_colors: false), mark => (mark.cell, mark))
  for place in sampler.berg.squares() {
    (column, row) = sampler.hoop.cell_of(place)
    for half in 0..2 { _ = showing.swap_remove((column + half, row)) }
  }

  if needle_cell(sampler) is some(cell) { _ = showing.swap_remove(cell) }
  showing
}

fn sew_mark(edit canvas: Canvas, mark: Mark, showing: Map<Cell, Mark>) {
  (column, row) = mark.cell
  (middle, dye) = (middle_of_cell(mark.cell), paint_of(mark.ink))
  match mark.figure {
    :star => strand(edit canvas, [middle - vec2(0.3, 0.3), middle + vec2(0.3, 0.3)], 2.6, dye)
    :twinkle => for arm in [vec2(4.2, 0.0), vec2(0.0, 4.2)] {
      strand(edit canvas, [middle - arm, middle + arm], 1.5, dye)
    }
    // Two cells side by side make one stitch, which the left one sews.
    :running_stitch => if showing.get((column - 1, row))?.figure != :running_stitch {
      end = if showing.get((column + 1, row))?.figure == :running_stitch { 12.5 } else { 2.5 }
      strand(edit canvas, [middle - vec2(2.5, 0.0), middle + vec2(end, 0.0)], 2.5, dye)
    }
    // Neighbors bend opposite ways, to make one wave.
    :ripple =>
      sew_curve(edit canvas, middle, vec2(4.0, 0.0), if column % 2 == 0 { 1.0 } else { -1.0 }, dye)
    :calm => strand(edit canvas, [middle - vec2(3.2, 0.0), middle + vec2(3.2, 0.0)], 1.8, dye)
    :bent_left => sew_curve(edit canvas, middle, vec2(0.0, 7.0), 1.0, dye)
    :twisted => sew_curve(edit canvas, middle, vec2(0.0, 7.0), 2.0, dye)
    :bent_right => sew_curve(edit canvas, middle, vec2(0.0, 7.0), -1.0, dye)
  }
}

// Lays a thread that reaches both ways from its middle, in this many bends. If that's negative, it
// starts by bending the other way.
fn sew_curve(edit canvas: Canvas, middle: Point, reach: Point, bends: F64, dye: Paint) {
  aside = vec2(-reach.y, reach.x).normalize_or_zero() * 3.0
  path = List.filled_by(9, step => {
    share = F64(step) / 8.0
    middle + reach * (2.0 * share - 1.0) + aside * (pi * bends * share).sin()
  })

  strand(edit canvas, path, 1.8, dye)
}

fn dye_of(sampler: Sampler, place: Spot, stitch: Stitch) -> Paint {
  paint_of(match stitch.yarn {
    :seam(seam) => dyes.color(Floss.all[seam].dye)
    :white | :blue => ice_style(sampler, stitch.spot, place).color
  })
}

// Every top strand leans the same way, as a careful stitcher's do.
fn cross(edit canvas: Canvas, middle: Point, dye: Paint) {
  for (arm, light) in [(vec2(6.9, -6.9), 0.92), (vec2(6.9, 6.9), 1.0)] {
    strand(edit canvas, [middle - arm, middle + arm], 3.1, dye * light)
  }
}

fn paint_hoop(edit canvas: Canvas, hoop: Hoop) {
  (middle, inner, outer) = (center(hoop), cloth_radius(hoop), outer_radius(hoop))
  ring(edit canvas, middle, inner, inner + 11.0, inner_wood)
  ring(edit canvas, middle, inner + 10.0, outer, outer_wood)

  // The outer ring is split at the top, and a screw through two lugs pulls it tight.
  top = middle - vec2(0.0, outer)
  canvas.paint(top - vec2(4.0, 0.0), top + vec2(4.0, 13.0), at => {
    (inner_wood * 0.35, coverage((at.x - top.x).abs() - 3.0))
  })

  screw = top - vec2(0.0, 15.0)
  brass_piece(edit canvas, screw + vec2(4.0, 0.0), vec2(38.0, 3.5), is_grooved: true)
  for side in [-1.0, 1.0] {
    brass_piece(edit canvas, top + vec2(21.0 * side, 4.0), vec2(16.0, 5.0), is_grooved: false)
    brass_piece(edit canvas, screw + vec2(12.0 * side, 4.0), vec2(6.0, 15.0), is_grooved: false)
  }

  brass_piece(edit canvas, screw + vec2(46.0, 0.0), vec2(10.0, 9.0), is_grooved: true)
}

fn sew_name(edit canvas: Canvas, signature: Signature) {
  dye = paint_of(dyes.color(dyes.starlight))
  for at, character in signature.name.char_list() {
    middle = middle_of_cell((signature.column + at, signature.row))
    lettering.sew_small(edit canvas, character, middle, dye)
  }
}

fn sew_title(edit canvas: Canvas, sampler: Sampler) {
  (name, number) = sampler.title()
  bottom = center(sampler.hoop) + vec2(0.0, outer_radius(sampler.hoop))
  lettering.sew(edit canvas, name, bottom + vec2(0.0, 64.0), 4.8, navy)
  lettering.sew(edit canvas, number, bottom + vec2(0.0, 112.0), 3.2, navy)
}
