// The list of blocks, and the settings of the one that's selected.
import icons { Icon }
import extra/sortable { Sortable }
import ../rules/block { Block, letter, max_blocks }
import ../rules/camera { Heading }
import ../rules/drone { safe_clearance }
import ../rules/edits
import ../rules/geometry { decimeters_per_meter }
import ../rules/layout { Layout }
import ../rules/rectangle { Edge }
import ../state/editor
import ../state/workspace
import ../words
import ./field { EdgeField, Field }

pub view Blocks() {
  live layouts = editor.survey.layouts
  live open = @layouts.first_where(it => workspace.selected == :block(it.block.id))

  if @layouts.is_empty() {
    <p class="note">
      "Choose the Block tool and drag over the map, or start with one block round the whole area."
    </p>
  } else {
    <Sortable
      items={@layouts}
      id={it => it.block.id}
      name={it => "block {letter(it.block.id)}"}
      label="Blocks, in the order that they're flown"
      class="block-list"
      on.move={editor.change(plan => {
        var blocks = copy plan.blocks
        value.apply(edit blocks, it => it.id)
        plan.blocks = blocks
      })}
    >
      view row(layout) { <BlockRow layout={layout}/> }
    </Sortable>
    if @open is some(layout) {
      <BlockSettings key={layout.block.id} layout={layout}/>
    } else {
      <p class="note">"Choose a block to change how it's flown. They're flown in this order."</p>
      <p class="note">
        "Under a level block, a hill brings the ground closer and each photograph takes in less. "
        "Point at the map to see it happen, or have the block follow the ground and watch the gaps change."
      </p>
    }
  }
  <button
    class.primary={@layouts.is_empty()}
    disabled={@layouts.size == max_blocks}
    on.click={workspace.add_block_round_area()}
  >
    "Add a block round the area"
  </button>
}

view BlockRow(layout: Layout) {
  block = layout.block

  <button
    class="plain block-row"
    aria-label="Settings of block {letter(block.id)}"
    aria-pressed={workspace.selected == :block(block.id)}
    on.click={workspace.select(:block(block.id))}
  >
    <span class="letter">{letter(block.id)}</span>
    <span>"{block.outline.width()} × {block.outline.depth()} m"</span>
    <small class="muted">
      "{layout.passes.size.with_noun("pass", "passes")}, {words.photographs(layout.photo_count())}"
    </small>
    if layout.greatest_height is some(meters) {
      <div class="greatest-height" class.danger={editor.plan.forbids(meters)}>
        "Up to {meters} m above the ground"
      </div>
    }
  </button>
}

view BlockSettings(layout: Layout) {
  live block = layout.block

  fn change(make_change: fn(edit Block)) {
    id = @block.id
    editor.change(plan => edits.change_block(edit plan, id, make_change))
  }

  <header class="row">
    <h2>"Block {letter(@block.id)}"</h2>
    <button class="ghost small end" on.click={workspace.remove_selected()}>
      <Icon name={icons.trash_2}/>"Remove block"
    </button>
  </header>
  <label>
    <input
      type="checkbox"
      checked={@block.follows_ground}
      on.change={change(it => it.follows_ground = checked)}
    />
    "Follow the ground"
  </label>
  <div class="fields">
    <Field
      setting={if @block.follows_ground { :following_height } else { :flying_height }}
      value={@block.height}
      on.change={change(it => it.height = value)}
    />
    <label>
      "Passes run"
      <select value={@block.heading} on.change={change(it => it.heading = value)}>
        for heading in Heading.all { <option value={heading.name}>{heading.label}</option> }
      </select>
    </label>
    <Field
      setting={:forward_overlap}
      value={@block.forward_overlap}
      on.change={change(it => it.forward_overlap = value)}
    />
    <Field
      setting={:side_overlap}
      value={@block.side_overlap}
      on.change={change(it => it.side_overlap = value)}
    />
  </div>
  if @block.follows_ground { <Following layout={layout}/> } else { <WorstCase layout={layout}/> }
  <p class="note">"Its edges are measured from the map's top left corner."</p>
  <div class="fields">
    for edge in Edge.all {
      <EdgeField edge={edge} outline={@block.outline} on.change={change(it => it.outline = value)}/>
    }
  </div>
}

view WorstCase(layout: Layout) {
  camera = editor.plan.camera
  (forward, side) = layout.least_overlaps(editor.plan) else return
  detail = camera.centimeters_per_pixel(layout.block.height * decimeters_per_meter)

  <p class="note">
    "Those overlaps are for ground that's level with the launch point, where a pixel is {detail.to_fixed(1)} cm wide. "
    "Here they are over this block's highest ground, with its clearance of the ground in or beside it:"
  </p>
  <dl class="figures">
    <div><dt>"Forward"</dt><dd class.danger={forward <= 0}>{words.overlap(forward)}</dd></div>
    <div><dt>"Side"</dt><dd class.danger={side <= 0}>{words.overlap(side)}</dd></div>
    <Clearance layout={layout}/>
  </dl>
}

view Following(layout: Layout) {
  if layout.grid is none { return }

  detail = editor.plan.camera.centimeters_per_pixel(layout.block.height * decimeters_per_meter)

  <p class="note">
    "Each photograph is taken at that height above the ground straight under it, where a pixel is {detail.to_fixed(1)} cm wide. "
    "The drone flies straight from one to the next, with this clearance of the ground under or beside it:"
  </p>
  <dl class="figures"><Clearance layout={layout}/></dl>
}

view Clearance(layout: Layout) {
  <div>
    <dt>"Clearance"</dt>
    <dd class.danger={layout.clearance < safe_clearance}>{words.meters(layout.clearance)}</dd>
  </div>
}
