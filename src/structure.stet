// A pin-jointed structure, in a plane or in space.
import big { Integer }

pub const axis_names: List<Text> = ["x", "y", "z"]

pub type Dimensions = Int where 2 <= it <= 3

// Each list has a numerator for each axis, over the structure's denominator.
pub data Joint { name: Text, position: List<Integer>, load: List<Integer> }

pub type MemberKind = bar | cable
pub data Member { name: Text, kind: MemberKind, from: Size, to: Size }

// Holds a joint along one axis, so a pin is two or three of these.
pub data Support { joint: Size, axis: Size }

// Each element has one unknown: a member's tension divided by its length, or a support's reaction.
pub type Element = member(Member) | support(Support)

pub data Structure {
  dimensions: Dimensions,
  denominator: Integer,  // Every coordinate and load shares it, so the equations are in integers.
  joints: List<Joint>,
  elements: List<Element>,
}
