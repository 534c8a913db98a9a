// Saves the picture as a file. The file is a copy of what the stage draws, so for a moment the
// stage has to draw what the file should have.
import browser
import ./camera
import ./drawing/paint { night }
import ./state

pub live is_drawing_for_file = save_drawing.running

// The cutaway takes no colors from a style sheet, so its markup stands alone as a file.
pub action save_drawing() {
  skip if running

  // The next draw is the one for the file. Just after a slider has moved, it would be a draft.
  state.stop_sliding()
  await next_draw()

  cutaway = document.get_element_by_id("cutaway") else panic("the cutaway is always drawn")
  drawing = """
    <svg xmlns="http://www.w3.org/2000/svg" viewBox="0 0 2000 2000">
    <rect width="2000" height="2000" fill="{night}"/>
    <g transform="rotate({camera.turn} 1000 1000)">
    {XMLSerializer().serialize_to_string(cutaway)}
    </g>
    </svg>
    """
  Files.download(File([drawing], "ring-station.svg"))
}
