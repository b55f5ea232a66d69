A Treatise on Bees. London, 1742. Octavo, contemporary sprinkled calf.

Collation: A-F8 G4. Pp. [8], 94, [2]. Frontispiece and 2 plates, facing B3 and p. 40; woodcut on C2.

Lacks the final blank G4. Tear to B7, with no loss; gathering E browned; old ink stain on H2.
