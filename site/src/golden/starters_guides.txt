# Rose star
Pencil the guidelines | Circle the egg at 12.9, 17.2, 23.3, 25.0, 54.3, 56.0, 62.0 and 66.3 mm | Bands 1 and 9: 8 equal parts | Band 2: 16 equal parts | Band 3: 10 equal parts | Band 5: 4 panels | Band 7: 12 equal parts | Band 8: 20 equal parts
Wax what stays white | All the dividing lines | The outlines of the motifs
Dip in yellow
Wax what stays yellow | Bands 1 and 9: the petals' hearts | Bands 3 and 7: the wave's drops | Bands 4 and 6: the ground | Band 5: the roses' hearts and rays; the sprigs' stems and buds
Dip in orange
Wax what stays orange | Bands 2 and 8: the ground | Band 5: the sprigs' leaves
Dip in scarlet
Wax what stays scarlet | Bands 1 and 9: the petals | Bands 3 and 7: the wave | Band 5: the roses' outer points
Dip in black
Wax what stays black | Bands 1, 3, 5, 7 and 9: the ground | Bands 2 and 8: the teeth
Melt off the wax
# Triangles
Pencil the guidelines | Circle the egg at 13.2, 26.4, 52.8 and 66.1 mm | Bands 1 and 5: 8 equal parts | Bands 2 and 4: 8 triangles up and 8 down | Band 3: 4 diamonds
Wax what stays white | All the dividing lines | The outlines of the motifs
Dip in yellow
Wax what stays yellow | Bands 2 and 4: the lattice | Band 3: the stars' main points; the clovers' dots
Dip in scarlet
Wax what stays scarlet | Bands 1 and 5: the teeth | Band 2: the ground in the up triangles | Band 3: the stars' accent points; the ground in the half diamonds | Band 4: the ground in the down triangles
Dip in black
Wax what stays black | Bands 1 and 5: the ground | Band 2: the sparks; the ground in the down triangles | Band 3: the ground in the whole diamonds; the clover leaves | Band 4: the sparks; the ground in the up triangles
Melt off the wax
# Meadow
Pencil the guidelines | Circle the egg at 13.2, 22.6, 26.4, 52.8, 56.6 and 66.1 mm | Bands 1 and 7: 8 equal parts | Bands 2 and 6: 10 equal parts | Bands 3 and 5: 20 equal parts | Band 4: 6 equal parts
Wax what stays white | All the dividing lines | The outlines of the motifs
Dip in yellow
Wax what stays yellow | Bands 1 and 7: the petals' hearts | Bands 2 and 6: the clover leaves | Bands 3 and 5: the ripple
Dip in green
Wax what stays green | Bands 1, 3, 5 and 7: the ground | Band 4: the tulips' hearts, stems and leaves
Wash back to white
Dip in pink
Wax what stays pink | Bands 1 and 7: the petals | Bands 2 and 6: the clovers' dots | Band 4: the tulips' outer petals
Dip in violet
Wax what stays violet | Bands 2, 4 and 6: the ground
Melt off the wax
# Highland
Pencil the guidelines | Circle the egg at 10.7, 14.5, 22.1, 29.0, 32.0, 47.3, 50.3, 57.2, 64.8 and 68.6 mm | Bands 1 and 11: 12 panels | Bands 2, 4, 8 and 10: 16 equal parts | Bands 3 and 9: 10 triangles up and 10 down | Bands 5 and 7: 40 equal parts | Band 6: 8 panels
Wax what stays white | All the dividing lines | The outlines of the motifs
Dip in yellow
Wax what stays yellow | Bands 2 and 10: the rope's main strands | Bands 3 and 9: the lattice; the dots | Bands 5 and 7: the zigzag | Band 6: the horns
Dip in green
Wax what stays green | Bands 1 and 11: the leaves in the second panels | Band 3: the ground in the down triangles | Band 6: the upright sails | Band 9: the ground in the up triangles
Dip in orange
Wax what stays orange | Bands 1 and 11: the leaves in the first panels | Bands 4 and 8: the checks | Band 6: the level sails
Dip in scarlet
Wax what stays scarlet | Bands 2 and 10: the rope's accent strands | Bands 5 and 7: the ground | Band 6: the horns' dots
Dip in walnut
Wax what stays walnut | Bands 1, 4, 6, 8 and 11: the ground | Band 3: the ground in the up triangles | Band 9: the ground in the down triangles
Melt off the wax
# Winter
Pencil the guidelines | Circle the egg at 10.6, 24.7, 28.2, 51.1, 54.6 and 68.7 mm | Bands 1 and 7: 8 equal parts | Bands 2 and 6: 10 equal parts | Bands 3 and 5: 32 equal parts | Band 4: 6 diamonds
Wax what stays white | All the dividing lines | The outlines of the motifs | Bands 2 and 6: the firs | Bands 3 and 5: the dots | Band 4: the stars' main points
Dip in sky blue
Wax what stays sky blue | Bands 1 and 7: the leaves | Bands 3 and 5: the ground | Band 4: the stars' accent points; the lattice
Dip in blue
Wax what stays blue | Bands 1, 2, 4, 6 and 7: the ground
Melt off the wax
# Harvest
Pencil the guidelines | Circle the egg at 13.2, 20.8, 25.5, 53.8, 58.5 and 66.1 mm | Bands 1 and 7: 8 equal parts | Bands 2 and 6: 12 equal parts | Band 3: 20 equal parts | Band 4: 6 panels | Band 5: 24 equal parts
Wax what stays white | All the dividing lines | The outlines of the motifs
Dip in yellow
Wax what stays yellow | Bands 1 and 7: the teeth | Bands 2 and 6: the rings' centers | Band 4: the suns' rings; the grains
Dip in green
Wax what stays green | Bands 3 and 5: the rope's accent strands | Band 4: the ground in the second panels
Dip in orange
Wax what stays orange | Bands 2 and 6: the rings | Bands 3 and 5: the rope's main strands | Band 4: the suns' rays and centers; the wheat's stalks and whiskers
Dip in wine
Wax what stays wine | Bands 1, 2, 6 and 7: the ground | Band 4: the ground in the first panels
Melt off the wax
# Old clay
Pencil the guidelines | Circle the egg at 12.9, 24.0, 26.7, 52.5, 55.3 and 66.4 mm | Bands 1 and 7: 8 equal parts | Bands 2, 4 and 6: 6 equal parts
Wax what stays white | Bands 1, 4 and 7: the ground | Bands 2 and 6: the wave
Dip in orange
Wax what stays orange | Bands 2 and 6: the ground
Dip in wine
Wax what stays wine | Bands 1 and 7: the leaves | Bands 2 and 6: the wave's drops | Bands 3 and 5: the ground | Band 4: the horns' dots
Dip in black
Wax what stays black | All the dividing lines | The outlines of the motifs | Band 4: the horns
Melt off the wax
# Blank egg
Pencil the guidelines
Wax what stays white | Band 1: the ground
Melt off the wax
