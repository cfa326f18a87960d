# Cocoa lot blending sheet

A full-screen terminal program for a cocoa depot's clerk. SPEC.md says what it's for.
