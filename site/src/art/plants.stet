// Puts the plants of one stroke together.
import browser
import math { pi }
import ../rules/family { Relative, family_size }
import ../rules/growth { grow }
import ../rules/plant { Plant }
import ../rules/crystal { crystal_for }
import ../rules/scene { Scene }
import ../rules/stroke { Stroke }
import ./blooms { draw_bloom, draw_collar }
import ./brush { Brush }
import ./cel { overlay }
import ./faces { draw_body, draw_face }
import ./foliage { draw_stem }
import ./frost { draw_crystal, draw_frozen_bloom, draw_frozen_tip, draw_twigs }
import ./ink { Pen }
import ./paper { draw_in_bed }
import ./plumbing { draw_bather }
import ./shoots { draw_shoots }
import ./steam { draw_steam }

pub fn draw_stroke(pen: Pen, stroke: Stroke) {
  // Undo repaints a stroke, so it has to come out the same each time.
  claim never uses Clock
  claim never uses Random

  // All six faces are drawn, at a size that doesn't depend on the water, and no plant covers one.
  claim every relative: Relative {
    draw_face(relative: relative, scale: stroke.spacing.plant_scale) called
  }

  claim before draw_plant { draw_face never called }
  claim before draw_frozen_tip { draw_face never called }
  claim before draw_crystal { draw_face never called }

  plants = grow(stroke)
  draw_in_bed(pen, () => {
    stack_plants(pen, plants, plant => draw_plant(pen, plant))
    draw_faces(pen, plants)
  })
}

// The plants of a stroke that's under way, each from its own canvas, and the bather among them.
pub fn draw_under_way(pen: Pen, scene: Scene, cels: Map<Relative, HTMLCanvasElement>) {
  // Everyone who has come up has their face drawn, and no plant or towel covers one.
  claim every plant in scene.plants { draw_face(_, plant.relative, plant.face, plant.scale) called }
  claim before overlay { draw_face never called }
  claim before draw_frozen_tip { draw_face never called }
  claim before draw_crystal { draw_face never called }
  claim before draw_body { draw_face never called }

  draw_in_bed(pen, () => {
    stack_plants(pen, scene.plants, plant => overlay(pen, cels[plant.relative]))
    draw_bather(pen, scene.bather())
    draw_faces(pen, scene.plants)
  })
}

// The largest plants go at the back, so that nobody is smothered.
fn stack_plants(pen: Pen, plants: [Plant], draw: fn(Plant)) {
  for plant in plants.sorted_by(plant => -plant.vigor) { draw(plant) }

  // If even the last in the queue blooms, their twigs are all the frost that there is. The advice
  // reports it, so its tip pokes through any blooms that would hide it.
  if plants.get(family_size - 1) is some(last) and last.condition != :frozen {
    draw_frozen_tip(pen, last)
    if crystal_for(plants) is some(it) { draw_crystal(pen, it, last.scale) }
  }
}

// The lowest goes first, since a turban reaches up to a neighbor's mouth, and a beard only down to
// their hair.
fn draw_faces(pen: Pen, plants: [Plant]) {
  // Each plant gets its own relative's face.
  claim every plant in plants { draw_face(_, plant.relative, plant.face, plant.scale) called }

  for plant in plants.sorted_by(plant => -plant.face.y) {
    draw_face(pen, plant.relative, plant.face, plant.scale)
  }
}

// Draws all of a plant but its face.
pub fn draw_plant(pen: Pen, plant: Plant) {
  draw_shoots(pen, plant)
  draw_stem(pen, plant)
  draw_twigs(pen, plant)
  if plant.condition == :frozen { return draw_frozen_bloom(pen, plant) }

  brush = Brush.dip(pen, plant.chill)
  brush.part(plant.face, -pi / 2.0, plant.bloom_radius(), () => {
    if plant.may_spread() { draw_collar(brush, plant.relative) }
    draw_bloom(brush, plant.relative)
  })

  if plant.condition == :steaming { draw_steam(pen, plant) }
}
