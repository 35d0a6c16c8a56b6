// The pool itself, as a stack of canvases.
import /site/src/layout { scatter }
import /site/src/paint/scene { Scene }
import ./canvas { Canvas }

pub view Pool() {
  <div class="pool">
    <Canvas picture={:basin} aria-hidden="true"/>
    <Canvas picture={:caustics} class="caustics" aria-hidden="true"/>
    <Canvas picture={:caustics} class="caustics backward" aria-hidden="true"/>
    <Canvas
      picture={:scene(Scene { places: scatter(1) })}
      id="scene"
      role="img"
      aria-label="The pool"
    />
  </div>
}
