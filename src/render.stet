// Paints a lit view of the solid.
import shading { Rgb, Vec2, Vec3, black, mix, rgb, smoothstep, vec2, vec3 }
import ./air { Kind }
import ./drawn { DrawnField }
import ./grid { Cell }
import ./highlights { Mark, XRay, marks_within, paint_marks }
import ./image { Image }
import ./palette { Paint }
import ./survey { Survey }
import ./trace { Scene }
import ./view { Camera, View, position_of }

// Each pixel is the mean of rays at these places in it, which smooths the edges.
const ray_offsets = [vec2(0.375, 0.125), vec2(0.875, 0.375), vec2(0.625, 0.875), vec2(0.125, 0.625)]

const key_light = rgb(1.0, 0.9, 0.74)
const sky_light = rgb(0.13, 0.3, 0.48)
const floor_light = rgb(0.03, 0.12, 0.17)
const haze_color = rgb(0.01, 0.05, 0.11)
const floor_color = rgb(0.022, 0.065, 0.105)

// The height of the floor, which is the underside of the first layer of cells that can be solid.
const floor_height: F32 = 0.5

pub fn render(field: DrawnField, survey: Survey, view: View, pixels: Size) -> Image {
  grid = field.distances.grid
  camera = framed(Camera(view, grid, survey.route.map(route => route.doorway_cell())), survey)
  scene = Scene { field: field.distances, camera }
  marks = highlights.marks(camera, survey)
  x_rays = [
    XRay(camera, grid, :sealed, cell => survey.kinds.at(cell) == :sealed),
    XRay(camera, grid, :loose, cell => survey.is_loose.at(cell)),
  ]

  Image.from_rows(pixels, pixels, y => paint_row(scene, survey, x_rays, marks, pixels, y))
}

// There may be thousands of marks, so each pixel is tried against just those that are near it.
fn paint_row(
  scene: Scene,
  survey: Survey,
  x_rays: [XRay],
  marks: [Mark],
  pixels: Size,
  y: Int,
) -> List<Rgb> {
  camera = scene.camera
  pixel = camera.span / F32(pixels)
  top_left = vec2(-0.5, 0.5) * camera.span
  bottom_left = top_left - vec2(0.0, F32(y + 1) * pixel)
  row_marks = marks_within(camera, marks, bottom_left, bottom_left + vec2(camera.span, pixel))
  List.filled_by(pixels, x => {
    low = bottom_left + vec2(F32(x) * pixel, 0.0)
    pixel_marks = marks_within(camera, row_marks, low, low + vec2(pixel, pixel))
    var total = black
    for offset in ray_offsets {
      place = vec2(F32(x) + offset.x, -F32(y) - offset.y) * pixel + top_left
      total += color_at(scene, survey, x_rays, pixel_marks, place)
    }

    total / F32(ray_offsets.size)
  })
}

// Zooms in until the solid and its route nearly fill the picture.
fn framed(camera: Camera, survey: Survey) -> Camera {
  var reach = F32(0)
  for index in 0..survey.kinds.grid.cell_count() {
    cell = survey.kinds.grid.cell_at(index)
    if survey.kinds.at(cell) == :solid { reach = max(reach, off_center(camera, cell)) }
  }

  if survey.route is some(route) {
    for cell in route.cells { reach = max(reach, off_center(camera, cell)) }
  }

  Camera { ..camera, span: 2.25 * (reach + 1.0) }
}

fn off_center(camera: Camera, cell: Cell) -> F32 {
  camera.project(position_of(cell)).xy().max_abs_component()
}

fn color_at(scene: Scene, survey: Survey, x_rays: [XRay], marks: [Mark], place: Vec2) -> Rgb {
  camera = scene.camera
  start = camera.unproject(place, camera.center.length() + 1.0)
  hit = scene.first_hit(start, -camera.toward)
  var color = match hit {
    some(point) => lit(scene, point, paint_at(scene, survey, point))
    none => backdrop(scene, start)
  }

  for x_ray in x_rays { color = x_ray.tint(camera, place, color) }
  nearness = hit.map(point => camera.project(point).z) else -F32.max_value()
  paint_marks(camera, marks, place, nearness, color)
}

fn paint_at(scene: Scene, survey: Survey, point: Vec3) -> Paint {
  around = scene.block_around(point)
  if survey.is_loose.block(around).has(true) { return :loose }
  if scene.is_on_cut(point) { return :cut }
  if survey.kinds.block(around).has(Kind.sealed) { :sealed } else { :glass }
}

// The light moves with the camera, over its left shoulder, so that it always reaches into the cut.
fn to_light(camera: Camera) -> Vec3 {
  (camera.toward * 0.8 - camera.right * 0.45 + camera.up * 0.5).normalize_or_zero()
}

fn lit(scene: Scene, point: Vec3, paint: Paint) -> Rgb {
  normal = scene.normal(point)
  light = to_light(scene.camera)
  facing = max(normal.dot(light), 0.0)
  exposure = if facing > 0.0 { scene.exposure(point + normal * 0.6, light) } else { 0.0 }
  openness = scene.openness(point, normal)
  ambient = floor_light.mix(sky_light, 0.5 + 0.5 * normal.z) * mix(0.08, 1.0, openness)
  direct = key_light * (0.85 * facing * exposure * mix(0.45, 1.0, openness))
  diffuse = paint.color() * (direct + ambient)

  // A highlight and a bright edge make it look like glass.
  gloss = max(normal.dot((light + scene.camera.toward).normalize_or_zero()), 0.0).powi(70)
  edge = (1.0 - max(normal.dot(scene.camera.toward), 0.0)).powi(3)
  sheen = key_light * (0.35 * gloss * exposure) + sky_light * (0.6 * edge * openness)

  // A flaw glows, so that it shows in the shade too.
  glow = if paint is :loose | :sealed { paint.color() * 0.16 } else { black }

  // The far side fades into the water, which sets it apart from the near side.
  haze = 0.6 * smoothstep(0.1, -0.3, scene.camera.project(point).z / scene.camera.span)
  (diffuse + sheen).mix(haze_color, haze) + glow
}

// Dark water, and a pool of light on the floor with the solid's shadow in it.
fn backdrop(scene: Scene, start: Vec3) -> Rgb {
  camera = scene.camera
  if camera.toward.z < 0.05 { return Paint.water.color() }
  point = start - camera.toward * ((start.z - floor_height) / camera.toward.z)
  pool = smoothstep(0.72, 0.15, (point - camera.center).xy().length() / camera.span)
  if pool <= 0.0 { return Paint.water.color() }
  shade = mix(0.3, 1.0, scene.exposure(point, to_light(camera)))
    * mix(0.35, 1.0, scene.openness(point, vec3(0.0, 0.0, 1.0)))
  Paint.water.color().mix(floor_color * shade, pool)
}
