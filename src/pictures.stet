// Draws one step as an SVG file.
import markup
import ./arrows
import ./boxes
import ./storyboards { Storyboard }

const style: Html = embed "style.html"
const margin = 16

pub fn draw(board: Storyboard, step: Int) -> Text {
  width = board.stage.width + 2 * margin
  height = board.stage.height
  picture: Html = """
    <svg xmlns="http://www.w3.org/2000/svg" width="{width}" height="{height}" viewBox="0 0 {width} {height}">
    {style}<rect class="page" width="{width}" height="{height}"/>
    <g transform="translate({margin} 0)">
    {boxes.draw(board.frames[step], board.structures[step], board.stage)}
    {arrows.draw(board.routes[step], board.frames[step], board.stage)}</g>
    </svg>

    """
  picture.xml()
}
