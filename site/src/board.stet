// The plate, on which the layout is edited. It sends a finger's events to fingers.stet, and a
// mouse's to pointer.stet.
import ./document
import ./drawing { Fixture, Part, Plate, Points, Upright }
import ./editor
import ./findings
import ./fingers { Frame }
import ./handles { CornerHandles, DatumHandles, EdgeHandles, PieceHandles, Selection }
import ./motion { Escaping, Forces, Speck }
import ./pointer { Pointer }
import ./rules/vector { Vector }
import ./sketch
import ./sketch_views { SketchLines }

// A pen on a touch screen sends its events in the same order as a finger.
fn is_finger(event: PointerEvent) -> Bool { event.touch or event.pen }

// A mouse's press that's on nothing goes on to the frame, which pans and zooms.
fn press(event: PointerEvent) {
  if event.button != 0 { return }
  if is_finger(event) { return fingers.put_down(event) }
  if pointer.press(Pointer.of(event)) { event.stop_propagation() }
}

fn move(event: PointerEvent) {
  if is_finger(event) and fingers.are_down {
    await fingers.slide(event)
  } else {
    pointer.move_to(Pointer.of(event))
  }
}

fn release(event: PointerEvent) {
  if is_finger(event) { await fingers.lift(event) } else { pointer.release(event.id) }
}

// There's only one drag, whoever began it, so any cancel also ends what the fingers were doing.
fn cancel(event: PointerEvent) {
  if fingers.are_down { fingers.cancel(event) } else { pointer.cancel() }
}

fn press_key(event: KeyEvent) {
  if editor.selected is none and editor.selected_corner is none and not editor.is_part_selected {
    return
  }

  if event.ctrl or event.meta or event.alt { return }
  direction = match event.key {
    "ArrowLeft" => Vector { x: -1.0 }
    "ArrowRight" => Vector { x: 1.0 }
    "ArrowUp" => Vector { y: 1.0 }
    "ArrowDown" => Vector { y: -1.0 }
    else => return
  }

  event.prevent_default()
  event.stop_propagation()
  editor.step_selected(direction * (if event.shift { 10.0 } else { 1.0 }))
}

pub view Board() {
  <Frame>
    <svg
      id="board"
      class="picture board"
      class.adding={sketch.is_open or editor.tool.adds is not none}
      viewBox={drawing.whole_plate}
      role="group"
      aria-label="The layout"
      tabindex="-1"
      on.pointerdown={press(event)}
      on.pointermove={await move(event)}
      on.pointerup={await release(event)}
      on.pointercancel={cancel(event)}
      on.pointerleave={pointer.leave()}
      on.keydown={press_key(event)}
    >
      <Upright>
        <Plate/>
        if sketch.is_open { <SketchLines/> } else { <Layout/> }
      </Upright>
    </svg>
  </Frame>
}

view Layout() {
  <Fixture plan={document.layout}/>
  <Scene/>
  <Points plan={document.layout}/>
  <g class="stretches">
    for index, stretch in findings.good_stretches key index {
      <path class="good" d={drawing.path_through([stretch.from, stretch.to])}/>
    }
  </g>
  if editor.selected is some(piece) { <Selection plan={document.layout} piece={piece}/> }
  match editor.tool {
    :outline => <CornerHandles outline={document.layout.outline}/>
    :rough => <EdgeHandles outline={document.layout.outline}/>
    :datum => <DatumHandles outline={document.layout.outline}/>
    else => <PieceHandles plan={document.layout}/>
  }
}

view Scene() {
  if editor.is_part_still {
    <Part plan={document.layout}/>
  } else if findings.shown_nudge is some(nudge) {
    <Speck
      plan={document.layout}
      stop={findings.dirty_stop}
      nudge={nudge}
      microns={document.current.speck}
    />
  } else if findings.shown_escape is some(escape) {
    <Escaping plan={document.layout} escape={escape} is_paused={findings.is_paused}/>
  } else {
    <Part plan={document.layout}/>
    <Forces plan={document.layout}/>
  }
}
