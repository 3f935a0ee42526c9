// Each face has a color of its own, for the marks that join its eyes and for its bubble.

// Steps of this many degrees keep the hues of up to fifteen faces apart.
pub fn hue_of(face_number: Int) -> Int { (190 + face_number * 137) % 360 }
