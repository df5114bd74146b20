// Starts the real server for a scene, on a simulated network, disk and clock. The scenes are in
// scenes/, with a file for each subject, and the helpers that they share are in scenes/helpers/.
import server/scenarios

const admin_settings: List<Str> = ["ADMIN_NAME=keeper", "ADMIN_PASSWORD=keeper password"]
pub const quick_settings: List<Str> = admin_settings + ["COMMENT_PERIOD=1m"]

pub fn with_server(scene: fn()) { scenarios.run(main, settings: admin_settings, scene) }

// For scenes that would otherwise outlast their sessions.
pub fn with_quick_server(scene: fn()) { scenarios.run(main, settings: quick_settings, scene) }

// For a scene that calls `start` with its own settings.
pub fn with_stopped_server(scene: fn()) { scenarios.run(main, autostart: false, scene) }
