// The picture that stands for each kind of staple.
import icons { Icon }
import ../../share/staples { Picture }

pub view StaplePicture(picture: Picture) {
  (drawing, hue) = look_of(picture)

  <span class="picture" style.--hue={hue}><Icon name={drawing}/></span>
}

table look_of(picture: Picture) -> (icons.Drawing, Int) {
  :flour      => (icons.wheat, 80)
  :oil        => (icons.droplet, 100)
  :sugar      => (icons.candy, 350)
  :rice       => (icons.soup, 60)
  :beans      => (icons.bean, 25)
  :milk       => (icons.milk, 240)
  :bread      => (icons.sandwich, 65)
  :eggs       => (icons.egg, 45)
  :tea        => (icons.coffee, 150)
  :salt       => (icons.sparkles, 210)
  :vegetables => (icons.leafy_green, 135)
  :soap       => (icons.soap_dispenser_droplet, 290)
  :fuel       => (icons.flame, 35)
  :other      => (icons.package, 260)
}
