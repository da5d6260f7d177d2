# Bent Sound Ranging

Corrects an underwater robot's acoustic ranges for sound bending through layered fjord water, and marks places where no direct path is found.
