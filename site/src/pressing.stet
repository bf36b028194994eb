// Works out how hard the layers press on each other, and how much they rub.
import ./contacts { Contact }
import ./friction { Finish, resisted }
import ./motion { Motion }
import ./stage
import ./vector { Vector }

// Cloth is a little spongy, which lets a pile share out its weight and come to rest.
const sponginess = 0.02

// The counter's edge and the bolt are smooth, whatever the cloth's finish.
const smooth_grip = 0.2

// Starts each contact with the forces that it had a step ago, so a pile doesn't have to find its
// balance afresh. Both lists are sorted by `comes_before`.
pub fn carry_over(edit touching: List<Contact>, earlier: [Contact], edit motion: Motion) {
  var at = 0
  for edit contact in touching {
    while at < earlier.size and earlier[at].comes_before(contact) { at += 1 }
    if at == earlier.size or not earlier[at].is_same_as(contact) { continue }
    (contact.push, contact.rub) = (earlier[at].push, earlier[at].rub)
    apply(contact, contact.push, contact.rub, edit motion)
  }
}

pub fn press(edit touching: List<Contact>, edit motion: Motion, finish: Finish) {
  cloth_grip = F64(finish.grip_percent) / 100.0
  for edit contact in touching {
    velocity = relative_velocity(contact, motion)
    mass = mass_of(contact)
    closing = -velocity.dot(contact.normal) - contact.room
    push = max((contact.push + closing * mass) * (1.0 - sponginess), 0.0)
    is_smooth =
      contact.strip is none and motion.places[contact.joint].y < stage.ground - stage.strip_length
    grip = if is_smooth { smooth_grip } else { cloth_grip }
    rub = resisted(contact.rub - velocity.dot(contact.normal.turned()) * mass, grip * push)
    apply(contact, push - contact.push, rub - contact.rub, edit motion)
    (contact.push, contact.rub) = (push, rub)
  }

  motion.restore_holds()
}

fn mass_of(contact: Contact) -> F64 {
  if contact.strip is none { return 1.0 }
  0.5 / (1.0 - contact.share + contact.share * contact.share)
}

fn relative_velocity(contact: Contact, motion: Motion) -> Vector {
  velocity = motion.velocities[contact.joint]
  strip = contact.strip else return velocity - contact.lever * motion.spin
  velocity - motion.velocities[strip - 1].toward(motion.velocities[strip], contact.share)
}

// Whatever a joint feels, the layer that it touches feels the other way. So a fold drags its
// neighbors.
fn apply(contact: Contact, push: F64, rub: F64, edit motion: Motion) {
  force = contact.normal * push + contact.normal.turned() * rub
  motion.velocities[contact.joint] += force
  if contact.strip is some(strip) {
    motion.velocities[strip - 1] -= force * (1.0 - contact.share)
    motion.velocities[strip] -= force * contact.share
  } else {
    motion.spin -= contact.lever.dot(force) * motion.give
  }
}
