// Draws the steps as SVG files, all of one size.
import markup
import ./arrows
import ./boxes
import ./captions
import ./storyboards { Storyboard }

const style: Html = embed "style.html"

// This is left out of a story that frees nothing.
const freed_style: Html = embed "freed.html"

const margin = 12

// Passes each step's number and picture to `use`, one at a time.
pub fn draw_each<E>(board: Storyboard, use: fn(Int, Text) fails E) {
  width = max(board.stage.width + 2 * margin, captions.width(board))
  has_freed = board.frees_anything()
  for step in 0..board.frames.size { use(step, draw(board, step, width, has_freed)) }
}

fn draw(board: Storyboard, step: Int, width: Int, has_freed: Bool) -> Text {
  frame = board.shown[step]
  legend_top = captions.heading_height + board.stage.height
  height = legend_top + captions.legend_height
  more_style: Html = if has_freed { freed_style } else { "" }
  picture: Html = """
    <svg xmlns="http://www.w3.org/2000/svg" width="{width}" height="{height}" viewBox="0 0 {width} {height}">
    {style}{more_style}<rect class="page" width="{width}" height="{height}"/>
    {captions.heading(board, step, width)}
    <g transform="translate({(width - board.stage.width) / 2} {captions.heading_height})">
    {boxes.draw(frame, board.frames[step], board.structures[step], board.folding.folds, board.stage)}
    {arrows.draw(board.routes[step], frame, board.stage)}</g>
    {captions.legend(legend_top, width, has_freed)}</svg>

    """
  picture.xml()
}
