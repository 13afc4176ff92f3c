// Draws one frame of a sampler as lines of text.
import colors { ColorSupport }
import extra/tui { Frame, Style }
import ./dyes { Floss, color, ice_style, shadow, snow, starlight, stitched }
import ./hoop { title_rows }
import ./marks
import ./pose { is_underwater }
import ./sampler { Mood, Sampler }

// The key to the seams is on the hoop's right.
pub const key_columns = 12

const cross = "××"

pub table caption(mood: Mood) -> Str {
  :resting  => "It rests, and the sea sews a seam."
  :melting  => "The water unpicks it, stitch by stitch."
  :leaning  => "It leans."
  :thinking => "It thinks about it."
  :rolling  => "Over it goes!"
  :dripping => "Up comes a wet blue belly."
  :finished => "Every way it has ever floated. Yours to keep."
}

pub fn lines(sampler: Sampler, palette: ColorSupport) -> List<Text> {
  size = sampler.hoop.size
  has_few_colors = palette is not (:ansi256 | :true_color)
  var frame = Frame.new((2 * size + key_columns, title_rows + size))
  sampler.hoop.draw(edit frame)
  draw_marks(edit frame, sampler, has_few_colors)
  if sampler.signature_showing() is some(signed) {
    style = Style { color: color(starlight), background: sampler.hoop.cloth_color(signed.row) }
    frame.put(signed.column, signed.row, signed.name, style)
  }

  draw_berg(edit frame, sampler, has_few_colors)
  draw_labels(edit frame, sampler, has_few_colors)
  var rows = frame.runs()

  // In 16 colors, the cloth and the ice would be the same blue, so the cloth is black.
  if has_few_colors {
    for edit runs in rows {
      for edit run in runs {
        if run.style.background != :usual { run.style.background = :black }
      }
    }
  }

  rows.map(runs => tui.format_runs(runs, palette))
}

fn draw_marks(edit frame: Frame, sampler: Sampler, has_few_colors: Bool) {
  for mark in marks.on_cloth(sampler, has_few_colors) {
    (column, row) = mark.cell
    style = Style { color: mark.ink, background: sampler.hoop.cloth_color(row) }
    frame.put(column, row, mark.figure.character, style)
  }
}

fn draw_berg(edit frame: Frame, sampler: Sampler, has_few_colors: Bool) {
  berg = sampler.berg
  pose = berg.pose()
  for stitch in berg.ice.stitches {
    square = pose.on_cloth(stitch)
    (column, row) = sampler.hoop.cell_of(square)
    if sampler.seam_at(pose, square) is some(seam) {
      draw_seam_stitch(edit frame, column, row, Floss.all[seam], has_few_colors)
    } else {
      paleness = sampler.paleness(stitch)
      mark = if is_underwater(square) or not has_few_colors {
        cross
      } else if paleness < 1.0 {
        "xx"
      } else {
        "XX"
      }

      frame.put(column, row, mark, ice_style(sampler, stitch, square))
    }
  }

  if marks.needle_cell(sampler) is some((column, row)) {
    frame.put(column, row, "/", Style { color: color(snow), background: color(shadow), bold: true })
  }
}

fn draw_seam_stitch(edit frame: Frame, column: Int, row: Int, floss: Floss, has_few_colors: Bool) {
  if has_few_colors {
    // It isn't bold, since many terminals would brighten violet to rose, and flame to gold.
    frame.put(column, row, floss.symbol, Style {
      color: :numbered(floss.of_sixteen),
      background: :black,
    })
  } else {
    frame.put(column, row, cross, stitched(floss.dye, 0.68))
  }
}

fn draw_labels(edit frame: Frame, sampler: Sampler, has_few_colors: Bool) {
  size = sampler.hoop.size
  (name, number) = sampler.title()
  frame.put(size - 21, 0, name, Style { bold: true })
  frame.put(size + 6, 0, number, Style {})
  for at, floss in Floss.all[..sampler.berg.seams.size] {
    row = title_rows + size / 2 - 5 + 2 * at
    draw_seam_stitch(edit frame, 2 * size + 2, row, floss, has_few_colors)
    frame.put(2 * size + 5, row, floss.name, Style {})
  }
}
