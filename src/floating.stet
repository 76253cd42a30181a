// Finds the height of the water that rings draw over a place, without making their meshes.
part of seas
